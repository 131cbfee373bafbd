// The register map, which gives each bit's fault a name and a severity.
import json { Json }
import ./registers { Bit, Position, Register, Source }

// A fault with a lower rank is reported first.
pub table Severity | rank: Int {
  critical         | 0
  major            | 1
  minor            | 2
  info             | 3
}

// A name is one word in the list. It has no colon, so it can't pass for a built-in one.
const name_bytes = ascii_set_where(c => c is 'a'..='z' | 'A'..='Z' | '0'..='9' | '_' | '-' | '.')

pub type Name = Text
  where 1 <= it.size <= 64 and it.bytes.all(byte => name_bytes.has(byte)),
    "must be 1 to 64 letters, digits, underscores, hyphens or dots"

// One entry in the map's file.
pub data Definition is Json { register: Register, bit: Position, name: Name, severity: Severity }

pub type Fault = named(name: Name, severity: Severity) | unknown(Bit) | unreadable_line

pub fn Fault.name(self) -> Text {
  claim if self is :named(name, _) { result == name }
  claim if self is :unknown(bit) { result == "unknown:{bit.register}:{bit.position}" }
  claim if self is :unreadable_line { result == "unreadable:line" }

  match self {
    :named(name, _) => name
    :unknown(bit) => "unknown:{bit.register}:{bit.position}"
    :unreadable_line => "unreadable:line"
  }
}

pub fn Fault.severity(self) -> Severity {
  claim if self is :named(_, severity) { result == severity }
  claim if self is :unknown(_) | :unreadable_line { result is :critical }

  match self {
    :named(_, severity) => severity
    :unknown(_) | :unreadable_line => :critical  // Nobody has said that it's harmless.
  }
}

pub type RegisterMap { pub readonly definitions: Map<Bit, Definition> }

pub type Conflict = bit_defined_twice(Bit) | name_used_twice(Name)

Conflict is Shown {
  fn text(self) -> LogLine {
    match self {
      :bit_defined_twice(bit) => "bit {bit.position} of register {bit.register} is defined twice"
      :name_used_twice(name) => "the name {name} is used twice"
    }
  }
}

spec fn clash(a: Definition, b: Definition) -> Bool {
  a.name == b.name or (a.register == b.register and a.bit == b.bit)
}

pub fn RegisterMap.new(definitions: [Definition]) -> RegisterMap {
  // It's refused exactly when a bit or a name is repeated.
  claim succeeds == every later in 0..definitions.size {
    every earlier in 0..later { not clash(definitions[earlier], definitions[later]) }
  }

  // No definition is left out, or replaced by another.
  claim if succeeds {
    every definition in definitions {
      result.fault_at(Bit { register: definition.register, position: definition.bit })
        == :named(definition.name, definition.severity)
    }
  }

  // No other bit has a name.
  claim if succeeds {
    every bit, _ in result.definitions {
      definitions.any(
        definition => definition.register == bit.register and definition.bit == bit.position
      )
    }
  }

  var by_bit = Map<Bit, Definition>(), names = Set<Text>()
  for at, definition in definitions {
    invariant every name in names {
      any i in 0..at { definitions[i].name == name }
    }

    invariant every bit, _ in by_bit {
      any i in 0..at {
        definitions[i].register == bit.register and definitions[i].bit == bit.position
      }
    }

    invariant every i in 0..at {
      names.has(definitions[i].name)
        and by_bit.get(Bit { register: definitions[i].register, position: definitions[i].bit })
          == definitions[i]
    }

    invariant every later in 0..at {
      every earlier in 0..later { not clash(definitions[earlier], definitions[later]) }
    }

    bit = Bit { register: definition.register, position: definition.bit }
    if by_bit.has(bit) { fail Conflict.bit_defined_twice(bit) }
    if not names.add(definition.name) { fail Conflict.name_used_twice(definition.name) }
    by_bit[bit] = definition
  }

  RegisterMap { definitions: by_bit }
}

// The registers in which it names a bit.
pub fn RegisterMap.registers(self) -> Set<Register> {
  claim every bit, _ in @definitions { result.has(bit.register) }
  claim every register in result {
    any bit, _ in @definitions { bit.register == register }
  }

  Set.of(@definitions.map((bit, _) => bit.register))
}

pub fn RegisterMap.fault_at(self, bit: Bit) -> Fault {
  claim if not @definitions.has(bit) { result == :unknown(bit) }

  definition = @definitions.get(bit) else return :unknown(bit)
  :named(definition.name, definition.severity)
}

pub fn RegisterMap.fault_of(self, source: Source) -> Fault {
  claim if source is :bit(bit) { result == @fault_at(bit) } else { result is :unreadable_line }

  match source {
    :bit(bit) => @fault_at(bit)
    :unreadable_line => :unreadable_line
  }
}
