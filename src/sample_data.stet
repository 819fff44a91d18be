// An invented collection, its people, and a story of what they do.
import ../share/packet { Count, Reserve, Seeds }
import ./request { Key }
import ./roles { Role }
import ./rows { Name, Reason, Trays }

pub table SampleLab | code: Str | title: Str {
  drought           | "DRY"     | "Roots and Drought Lab"
  rusts             | "RUST"    | "Cereal Rusts Lab"
}

pub table Character | full_name: Str   | role: Role  | lab: SampleLab? {
  marit             | "Marit Solheim"  | :curator    | none
  tomas             | "Tomás Ferreira" | :greenhouse | none
  adaeze            | "Adaeze Okafor"  | :lab_head   | :drought
  jonas             | "Jonas Brandt"   | :researcher | :drought
  priya             | "Priya Nair"     | :researcher | :drought
  hiroshi           | "Hiroshi Tanaka" | :lab_head   | :rusts
  leila             | "Leila Haddad"   | :researcher | :rusts
}

pub fn Character.email(self) -> Text { "{@name}@vault.example" }

// Each was last tested `days_ago`, on 50 seeds.
pub table SampleLine | code: Str | title: Str | origin: Str | counted: Count | reserve: Reserve
    | sprouted: Count | days_ago: Int | traits: Str {
  bere     | "HV-0112" | "Orkney Bere 7"      | "Orkney, Scotland"      | 420 | 100 | 46 | 140    | "Six-row landrace. Thrives on alkaline sand that's short of manganese."
  wadi     | "HV-0233" | "Wadi Rum Wild"      | "Southern Jordan"       | 180 | 60  | 42 | 610    | "Wild barley with a brittle rachis. Its roots grow steep and deep under drought."
  simien   | "HV-0347" | "Simien Black"       | "Amhara, Ethiopia"      | 240 | 80  | 44 | 1_100  | "Black-hulled highland landrace. Resists yellow dwarf virus and powdery mildew."
  lhasa    | "HV-0418" | "Lhasa Purple Naked" | "Tibetan Plateau"       | 640 | 120 | 47 | 60     | "Hulless, and high in beta-glucan. Tolerates frost at flowering."
  atlas    | "HV-0520" | "Atlas Rph-9"        | "High Atlas, Morocco"   | 150 | 60  | 39 | 420    | "Carries an unmapped resistance to leaf rust in the adult plant."
  svalov   | "HV-0671" | "Svalöv Dwarf 12"    | "Skåne, Sweden"         | 96  | 50  | 19 | 30     | "Semi-dwarf mutant from 1958, with a dense, upright ear."
  hokkaido | "HV-0709" | "Hokkaido Early"     | "Hokkaido, Japan"       | 310 | 60  | 45 | 220    | "Two-row malting line. Flowers early whatever the length of the day."
  puno     | "HV-0856" | "Puno Hooded"        | "Altiplano, Peru"       | 74  | 50  | 28 | 90     | "Has hoods in place of awns. Grown for forage at 3,900 m."
  siwa     | "HV-0931" | "Siwa Oasis White"   | "Western Desert, Egypt" | 260 | 60  | 43 | 14_400 | "Six-row oasis landrace. Sets seed on brackish water."
}

pub type Deed =
  | add_line(SampleLine)
  | add_bench(name: Name, trays: Trays)
  | ask(line: SampleLine, seeds: Seeds, purpose: Reason)
  | change_quantity(key: Key, seeds: Seeds)
  | approve(Key)
  | promise(Key)
  | book(key: Key, bench: Text)
  | ship(Key)
  | decline(key: Key, why: Reason)
  | record_test(line: SampleLine, sprouted: Count)
  | rescue(line: SampleLine, bench: Text, trays: Trays)
  | sow(grow_out: Int, seeds: Seeds)
  | harvest(grow_out: Int, seeds: Seeds)
  | start_test(line: SampleLine, seeds: Seeds)

pub fn story() -> List<(Character, Deed)> {
  SampleLine.all.map(line => (Character.marit, Deed.add_line(line))) + deeds
}

const deeds: List<(Character, Deed)> = [
  (:tomas, :add_bench("North bench", 12)),
  (:tomas, :add_bench("South bench", 8)),
  (:tomas, :add_bench("Quarantine bay", 3)),

  // An ordinary request, which ships.
  (:priya, :ask(:bere, 60, "Manganese uptake in hydroponics, against two modern malting lines.")),
  (:adaeze, :approve(("DRY", 1))),
  (:marit, :promise(("DRY", 1))),
  (:marit, :ship(("DRY", 1))),

  // One that's ready to ship until a poor result arrives.
  (
    :leila,
    :ask(:simien, 100, "Screening against the new stripe rust isolate from the 2026 survey."),
  ),
  (:hiroshi, :approve(("RUST", 1))),
  (:marit, :promise(("RUST", 1))),
  (:marit, :record_test(:simien, 24)),

  // One that dips into the reserve from the start, and gets its bench space.
  (
    :jonas,
    :ask(:wadi, 120, "Parents for a mapping population for root angle, with rhizotron trials."),
  ),
  (:adaeze, :approve(("DRY", 2))),
  (:marit, :promise(("DRY", 2))),
  (:tomas, :book(("DRY", 2), "North bench")),

  // One whose new quantity sends it back to the lab head.
  (:priya, :ask(:lhasa, 80, "Frost tolerance at flowering, under drought, in the growth rooms.")),
  (:adaeze, :approve(("DRY", 3))),
  (:priya, :change_quantity(("DRY", 3), 140)),

  (:leila, :ask(:atlas, 45, "Fine mapping of the adult-plant resistance on chromosome 5H.")),
  (:hiroshi, :approve(("RUST", 2))),
  (:leila, :ask(:lhasa, 200, "A susceptible check for the field nursery.")),
  (:hiroshi, :decline(("RUST", 3), "Use a commercial check. This line is too rare for that.")),
  (:leila, :ask(:lhasa, 90, "Seedling tests of hulless lines against six leaf rust races.")),
  (:hiroshi, :approve(("RUST", 4))),
  (:marit, :promise(("RUST", 4))),
  (:leila, :ask(:hokkaido, 30, "Does early flowering let a crop escape stem rust?")),

  // A weak line is regrown.
  (:tomas, :rescue(:svalov, "South bench", 2)),
  (:tomas, :sow(2, 24)),
  (:tomas, :harvest(2, 380)),

  // One line is being tested, and another is long overdue, which keeps its request waiting.
  (:marit, :start_test(:puno, 20)),
  (:jonas, :ask(:siwa, 40, "Root growth in saline soil, beside the Wadi Rum parents.")),
  (:adaeze, :approve(("DRY", 4))),
  (:marit, :promise(("DRY", 4))),
]
