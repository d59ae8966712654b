// What several modules' tests share.
import ./assembler
import ./property { Property }

const samples = embed "../samples/"

pub fn sample(name: Str) -> Text {
  (_, bytes) = samples.first_where(file => file.0 == name) else panic("there's no such sample")
  bytes.utf8_lossy()
}

pub fn property_of(generator: Str, check: Str, step_limit: Int = 100_000) -> Property {
  Property {
    generator: assembler.assemble(generator, :generator),
    check: assembler.assemble(check, :check),
    step_limit,
  }
}
