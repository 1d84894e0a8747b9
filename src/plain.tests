// The plain calculation that the tests compare with. It's written from README.md, in decibels and
// angles, and shares no code with the program.
import ./festival { Level, Position, Speaker }

pub fn number(level: Level) -> F64 { F64(level.units) / 100.0 }

pub fn speaker_level(speaker: Speaker, place: Position) -> F64 {
  (east, north) = (place.east - speaker.position.east, place.north - speaker.position.north)
  metres = east.hypot(north)
  spreading = 20.0 * max(metres, 1.0).log10()
  air = min(5.0 * max(metres, 1.0) / 1000.0, 100.0)
  on_axis = number(speaker.level) - spreading - air

  direction = speaker.direction else return on_axis
  cosine = (east.atan2(north) - direction.to_radians()).cos() * min(metres, 1.0)
  on_axis + 10.0 * (0.1 + 0.9 * ((1.0 + cosine) / 2.0).powi(2)).log10()
}
