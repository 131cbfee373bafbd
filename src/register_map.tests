const overtemperature = Definition {
  register: 0,
  bit: 3,
  name: "overtemperature",
  severity: :major,
}

test "a bit decodes to its named fault" {
  fault = RegisterMap([overtemperature]).fault_at(Bit { register: 0, position: 3 })
  expect fault.name() == "overtemperature" and fault.severity() == :major
}

test "any other bit is a critical fault that names its register and position" {
  (register, position) = each((0, 2), (3, 0), (255, 63))
  fault = RegisterMap([overtemperature]).fault_at(Bit { register: u8(register), position })
  expect fault.name() == "unknown:{register}:{position}" and fault.severity() == :critical
}

test "a map can't repeat a bit or a name" {
  same_bit = Definition { ..overtemperature, name: "hot" }
  same_name = Definition { ..overtemperature, bit: 4 }
  expect RegisterMap([overtemperature, same_bit]) fails :bit_defined_twice(_)
  expect RegisterMap([overtemperature, same_name]) fails :name_used_twice(_)
}

test "a name is one word, and can't pass for an unknown bit's" {
  expect Name.of(each("", "door open", "door\n", "unknown:0:1", "x".repeat(65))) is none
}
