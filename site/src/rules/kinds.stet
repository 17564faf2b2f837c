// The things that the workshop can make.

// An object takes `size` squares. The first `hard_slots` of them are its hardest-working part, and
// lose `hard_wear` microns in a year of steady use. The rest lose `light_wear`.
pub table Kind | size: Size | hard_slots: Size | hard_wear: Size | light_wear: Size {
  stove        | 20         | 4                | 130             | 15
  trunk        | 18         | 3                | 60              | 5
  can          | 15         | 3                | 90              | 10
  tray         | 12         | 2                | 80              | 10
  sign         | 10         | 2                | 60              | 10
  pan          | 6          | 2                | 120             | 20
  lorry        | 6          | 2                | 90              | 10
  hinges       | 4          | 2                | 95              | 20
  lamp         | 4          | 1                | 90              | 15
  plane        | 3          | 1                | 110             | 20
}
