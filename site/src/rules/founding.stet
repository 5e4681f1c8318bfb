// Each village as the gardener first finds it.
import ./first_village { first_land }
import ./survey { survey }
import ./village { Village }

pub const village_count = 100

pub type VillageNumber = Int where 1 <= it <= village_count

pub fn read_village_number(text: Str) -> VillageNumber? {
  VillageNumber.of(try text.trim().parse_digits(10))
}

pub fn village_after(number: VillageNumber) -> VillageNumber {
  claim result == if number == 100 { 1 } else { number + 1 }

  number % village_count + 1
}

const lands: List<Village> =
  List.filled_by(village_count, i => if i == 0 { first_land() } else { survey(i + 1) })

pub fn untouched_village(number: VillageNumber) -> Village { lands[number - 1] }

expect ["1", " 37 ", "100"].map(read_village_number) == [1, 37, 100]

expect read_village_number(
  each("", "0", "101", "-1", "2.5", "1e1", "3 7", "oak", "99999999999999999999")
) is none
