// A shipment of three pieces and its flight, for the tests that follow one closely.
import ./desk { Team }

pub const waybill = "074-00000001"
pub const p: Text = "074-00000001-1"
pub const q: Text = "074-00000001-2"
pub const r: Text = "074-00000001-3"
pub const flight_a = "KL641-2027-03-02-AMS"

// The pieces p, q and r are FOOD in the warehouse at AMS. They weigh 10, 20 and 30 kg, and have
// passed. Flight A goes from AMS to JFK, takes 100 kg, and is open and empty.
pub fn with_shipment(to: Str = "JFK", scene: fn(Team)) {
  desk.with_desk(team => {
    pieces = [("10", "FOOD"), ("20", "FOOD"), ("30", "FOOD")]
    desk.pass_all(team, desk.accept(team, waybill, pieces, to: to))
    expect desk.add_flight(team, "KL641", "100") == flight_a
    scene(team)
  })
}
