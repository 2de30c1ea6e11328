// A flight is one leg, from one airport to the next.
import error
import json { Json }
import time
import ./cargo { Airport, Kilograms, Weight }

pub type FlightNumber = Text
  where 3 <= it.size <= 8 and it.bytes.all(c => c is 'A'..='Z' | '0'..='9'),
    "must be 3 to 8 capital letters or digits"

pub data Schedule is Json {
  number: FlightNumber,
  date: time.Date,
  origin: Airport,
  destination: Airport,
  capacity_kg: Weight,
}

// A flight number may have several legs in a day, so the id has the origin too.
pub fn Schedule.id(self) -> Text { "{@number}-{@date}-{@origin}" }

pub type Status = open | closed | departed | arrived

pub data Flight {
  schedule: Schedule,
  status: Status = :open,
  manifest_version: Int = 0,  // the latest, or 0 if it has never been closed
}

pub fn Flight.expect_status(self, wanted: Status) {
  if @status != wanted {
    fail error.conflict("the flight has to be {wanted}, but is {@status}", code: "wrong_status")
  }
}

pub fn Flight.expect_room_for(self, load: Kilograms) {
  if load > @schedule.capacity_kg {
    fail error.conflict(
      "the load would be {load} kg, and the limit is {@schedule.capacity_kg} kg",
      code: "overweight",
    )
  }
}
