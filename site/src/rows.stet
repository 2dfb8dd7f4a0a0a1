// How far apart the naturalist asks for the sticky spiral's rows to be.

pub table Rows | label: Str   | millimeters: F32? {
  her_choice   | "Her choice" | none
  five         | "5 mm"       | 5
  eight        | "8 mm"       | 8
  twelve       | "12 mm"      | 12
  twenty       | "20 mm"      | 20
}
