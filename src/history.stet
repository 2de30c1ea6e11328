// What can happen to a piece. Its history has an entry for each time that something did.
import json { Json }
import ./cargo { Airport }
import ./words { Words }

pub data Entry is Json { at: Moment, by: Text, event: Event }

pub type Event =
  | accepted(Acceptance)
  | screened(Check)
  | assigned(Assignment)
  | offloaded(Offload)
  | departed(Departure)
  | arrived(Arrival)
  | delivered(Receipt)

pub Event is Json { tag = :member("type") }

pub data Acceptance { airport: Airport }

pub data Assignment { flight: Text }
pub data Offload { flight: Text, reason: Words }
pub data Departure { flight: Text, manifest_version: Int }
pub data Arrival { flight: Text, airport: Airport }
pub data Receipt { airport: Airport, received_by: Words }

pub type Verdict = passed | failed

pub data Check is Json { result: Verdict, method: Words, note: Words? }
