test "a piece's id reads back" (serial: u16, number: PieceNumber) {
  id = PieceId { waybill: "074-{Int(serial).zero_pad(8)}", number }
  expect PieceId.read("{id}") == id
}

test "a piece's id has only one spelling" {
  suffix = each("", "-", "-0", "-01", "-+1", "- 1", "-1-1", "-5001", "-99999999999999999999")
  expect PieceId.read("074-12345675{suffix}") is none
  expect PieceId.read("07412345675-1") is none
}
