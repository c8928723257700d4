// The two faces of the windshield, which share nothing but the passing of time.
import ./frame { Frame, glass_side }
import ./inside { Inside }
import ./outside { Outside }
import ./wipers { Speed }

pub type Windshield { pub inside: Inside, pub readonly outside: Outside }

pub fn Windshield.new(frame: Frame) -> Windshield {
  Windshield { inside: Inside(glass_side), outside: Outside(frame) }
}

pub fn Windshield.set_wipers(edit self, speed: Speed) {
  claim identical(@inside, old @inside) and @outside.wipers.speed == speed

  @outside.wipers.speed = speed
}

pub fn Windshield.tick(edit self, frame: Frame) {
  // Whatever the wipers are doing, the inside ends up just as it would in a car that had none.
  claim identical(@inside, ticked_alone(old @inside))

  @inside.tick()
  @outside.tick(frame)
}

// Returns the inside as it would be a tick later, in a car with no wipers. It's only for claims.
pub fn ticked_alone(take inside: Inside) -> Inside {
  inside.tick()
  inside
}
