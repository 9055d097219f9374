// Everyone who may pass through. No two share an initial, so a letter can stand for each.

pub table Character | first_name: Str {
  ada               | "Ada"
  bruno             | "Bruno"
  cleo              | "Cleo"
  dev               | "Dev"
  edith             | "Edith"
  femi              | "Femi"
  gus               | "Gus"
  hana              | "Hana"
  ivo               | "Ivo"
  juno              | "Juno"
  kofi              | "Kofi"
  lola              | "Lola"
  milo              | "Milo"
  nell              | "Nell"
  otto              | "Otto"
  priya             | "Priya"
  quinn             | "Quinn"
  rosa              | "Rosa"
  sven              | "Sven"
  tariq             | "Tariq"
  una               | "Una"
  vera              | "Vera"
  wen               | "Wen"
  xavi              | "Xavi"
}

pub fn Character.initial(self) -> Text { @name.first_bytes(1) }

expect Set.of(Character.all.map(character => character.initial())).size == Character.all.size
