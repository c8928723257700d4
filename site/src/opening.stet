// What happens by itself when the page opens.
import ./car { unseen_finger }
import ./doodles

pub fn play() {
  await until car.is_framed
  car.leave_ghosts(doodles.left_behind(car.frame))
  for stroke in doodles.heart() {
    await sleep(300ms)
    car.press(unseen_finger, stroke.points[0])
    for point in stroke.path(5.0) {
      await sleep(16ms)
      car.drag(unseen_finger, point)
    }

    car.lift(unseen_finger)
  }
}
