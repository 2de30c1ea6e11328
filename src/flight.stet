// A flight is one leg, from one airport to the next.
import error { Error, Sentence }
import json { Json }
import time
import ./cargo { Airport, Kilograms, Weight }

pub type FlightNumber = Text
  where 3 <= it.size <= 8 and it.bytes.all(c => c is 'A'..='Z' | '0'..='9'),
    "must be 3 to 8 capital letters or digits"

pub data Schedule is Json {
  number: FlightNumber,
  date: time.Date,
  origin: Airport,
  destination: Airport,
  capacity_kg: Weight,
}

// A flight number may have several legs in a day, so the id has the origin too.
pub fn Schedule.id(self) -> Text { "{@number}-{@date}-{@origin}" }

pub type Status = open | closed | departed | arrived

pub data Flight {
  schedule: Schedule,
  status: Status = :open,
  manifest_version: Int = 0,  // the latest, or 0 if it has never been closed
}

// `advice`, here and below, is added to the refusal's message.
pub fn Flight.expect_status(self, wanted: Status, advice: Sentence? = none) {
  if @status != wanted {
    fail refusal("wrong_status", "the flight has to be {wanted}, but is {@status}", advice)
  }
}

pub fn Flight.expect_room_for(self, load: Kilograms, advice: Sentence? = none) {
  limit = @schedule.capacity_kg
  if load > limit {
    fail refusal("overweight", "the load would be {load} kg, and the limit is {limit} kg", advice)
  }
}

fn refusal(code: Sentence, take problem: Sentence, advice: Sentence?) -> Error {
  way_out = advice else return error.conflict(problem, code: code)
  error.conflict("{problem}, so {way_out}", code: code)
}
