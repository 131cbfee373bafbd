// The register map, which gives each bit's fault a name and a severity.
import json { Json }
import ./registers { Bit, Position, Register }

// A fault with a lower rank is reported first.
pub table Severity | rank: Int {
  critical         | 0
  major            | 1
  minor            | 2
  info             | 3
}

// A name is one word in the list. It has no colon, so it can't pass for an unknown bit's.
const name_bytes = ascii_set_where(c => c is 'a'..='z' | 'A'..='Z' | '0'..='9' | '_' | '-' | '.')

pub type Name = Text
  where 1 <= it.size <= 64 and it.bytes.all(byte => name_bytes.has(byte)),
    "must be 1 to 64 letters, digits, underscores, hyphens or dots"

// One entry in the map's file.
pub data Definition is Json { register: Register, bit: Position, name: Name, severity: Severity }

pub type Fault = named(name: Name, severity: Severity) | unknown(Bit)

pub fn Fault.name(self) -> Text {
  match self {
    :named(name, _) => name
    :unknown(bit) => "unknown:{bit.register}:{bit.position}"
  }
}

pub fn Fault.severity(self) -> Severity {
  claim if self is :named(_, severity) { result == severity }

  match self {
    :named(_, severity) => severity
    :unknown(_) => :critical  // Nobody has said that it's harmless.
  }
}

pub type RegisterMap { pub readonly definitions: Map<Bit, Definition> }

pub type Conflict = bit_defined_twice(Bit) | name_used_twice(Name)

Conflict is Shown {
  fn text(self) -> LogLine {
    match self {
      :bit_defined_twice(bit) => "bit {bit.position} of register {bit.register} is defined twice"
      :name_used_twice(name) => "the name {name} is used twice"
    }
  }
}

pub fn RegisterMap.new(definitions: [Definition]) -> RegisterMap {
  // No definition is left out, or replaced by another.
  claim if succeeds {
    every definition in definitions {
      result.fault_at(Bit { register: definition.register, position: definition.bit })
        == :named(definition.name, definition.severity)
    }
  }

  // No other bit has a name.
  claim if succeeds {
    every bit, _ in result.definitions {
      definitions.any(
        definition => definition.register == bit.register and definition.bit == bit.position
      )
    }
  }

  var by_bit = Map<Bit, Definition>(), names = Set<Text>()
  for definition in definitions {
    bit = Bit { register: definition.register, position: definition.bit }
    if by_bit.has(bit) { fail Conflict.bit_defined_twice(bit) }
    if not names.add(definition.name) { fail Conflict.name_used_twice(definition.name) }
    by_bit[bit] = definition
  }

  RegisterMap { definitions: by_bit }
}

pub fn RegisterMap.fault_at(self, bit: Bit) -> Fault {
  claim if not @definitions.has(bit) { result == :unknown(bit) }

  definition = @definitions.get(bit) else return :unknown(bit)
  :named(definition.name, definition.severity)
}
