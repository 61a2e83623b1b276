// Who comes to the picnic. A short reel has only the first few of them.
pub table Relative | title: Str  | build: Build {
  grandma          | "Grandma"   | :short
  grandpa          | "Grandpa"   | :tall
  mom              | "Mom"       | :tall
  dad              | "Dad"       | :tall
  poppy            | "Poppy"     | :child
  dog              | "Biscuit"   | :dog
  theo             | "Theo"      | :child
  uncle            | "Uncle Ray" | :stout
  aunt             | "Aunt Vera" | :tall
  toddler          | "Little Bo" | :toddler
}

// The length of the legs and the torso, the radius of the head, and half the width of the chest.
pub table Build | leg: F64 | torso: F64 | head: F64 | girth: F64 {
  tall          | 40.0     | 36.0       | 13.5      | 11.5
  stout         | 34.0     | 40.0       | 14.5      | 17.0
  short         | 30.0     | 33.0       | 13.5      | 13.0
  child         | 24.0     | 24.0       | 12.5      | 8.5
  toddler       | 14.0     | 18.0       | 11.5      | 8.5
  dog           | 15.0     | 40.0       | 10.5      | 10.0
}
