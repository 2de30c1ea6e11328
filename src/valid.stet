// What's true of the stored data between any two changes. A new store starts out valid, and
// `State.rules` has every route prove that it stays so. None of this runs.
part of state

pub spec fn State.is_valid(self) -> Bool { @waybills_are_whole() }

pub proof fn new_state_is_valid() { claim State {}.is_valid() }

// Each waybill has as many pieces as it declares.
spec fn State.waybills_are_whole(self) -> Bool {
  every number: WaybillNumber {
    if @waybills.row(number) is some(waybill) {
      @pieces.count_in(:under(number)) == waybill.piece_count
    }
  }
}
