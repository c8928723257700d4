<!doctype html>
<html lang="en">
<head>
  <meta charset="utf-8">
  <meta name="viewport" content="width=device-width, initial-scale=1">
  <title>Finger on a Foggy Windshield</title>
  <meta name="description" content="Draw in the fog on a car window at night, and watch it drip.">
  <meta name="theme-color" content="#07080d">
  <link rel="icon" href="/icon.svg">
  %SCRIPTS%
  %STYLES%
</head>
<body></body>
</html>
