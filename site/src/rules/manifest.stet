// Everyone and everything that the purser knows to be moving about the ship.
import ./ship { Room }

// Weights are whole numbers of kilograms.
pub type Kilograms = Int where 0 <= it <= 5000

pub table Person | full_name: Str | role: Str           | kilograms: Kilograms | cabin: Room {
  captain        | "Odile Marsh"  | "Captain"           | 71                   | :officers_cabin
  navigator      | "Tomás Reyes"  | "Navigator"         | 76                   | :officers_cabin
  operator       | "Inês Duarte"  | "Wireless operator" | 58                   | :officers_cabin
  cook           | "Berta Okoro"  | "Cook"              | 88                   | :crew_bunks
  steward        | "Felix Lind"   | "Steward"           | 66                   | :crew_bunks
  engineer       | "Mags Tanaka"  | "Engineer"          | 69                   | :crew_bunks
  rigger         | "Jonah Pike"   | "Rigger"            | 62                   | :crew_bunks
  porter         | "Abel Novak"   | "Porter"            | 94                   | :crew_bunks
  watchman       | "Old Hobb"     | "Night watchman"    | 73                   | :crew_bunks
  countess       | "Vashti Orlov" | "Countess"          | 64                   | :rose_cabin
  child          | "Pip Orlov"    | "Schoolgirl"        | 27                   | :rose_cabin
  colonel        | "Bram Ashby"   | "Colonel"           | 102                  | :blue_cabin
  novelist       | "Dot Ashby"    | "Novelist"          | 61                   | :blue_cabin
  professor      | "Lin Wen"      | "Astronomer"        | 57                   | :second_class
  pianist        | "Cosmo Bell"   | "Pianist"           | 68                   | :second_class
  painter        | "Amara Sy"     | "Painter"           | 63                   | :second_class
  salesman       | "Ezra Quill"   | "Hat salesman"      | 81                   | :second_class
}

// Each piece of cargo has someone who wheels it about by day, and a room where it's left at night.
pub table Cargo | label: Str      | kilograms: Kilograms | handler: Person | home: Room {
  tea_trolley   | "Tea trolley"   | 24                   | :steward        | :pantry
  oil_drum      | "Oil drum"      | 85                   | :engineer       | :workshop
  trunk         | "Steamer trunk" | 110                  | :porter         | :cargo_hold
  sample_case   | "Case of hats"  | 12                   | :salesman       | :second_class
}

// One line of the manifest.
pub type Entry = person(Person) | cargo(Cargo)

pub fn Entry.kilograms(self) -> Kilograms {
  match self {
    :person(person) => person.kilograms
    :cargo(cargo) => cargo.kilograms
  }
}

pub fn Entry.label(self) -> Str {
  match self {
    :person(person) => person.full_name
    :cargo(cargo) => cargo.label
  }
}
