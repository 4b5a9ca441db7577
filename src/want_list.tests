// Compares results with a model that lists every stamp.
import ./guarantees { normalize }
import ./want_list_model { Saved, Typed, model, stamps_in, type_out }

fn entries_in(list: [Typed]) -> List<Entry> { read_list(type_out(list)) }

// The numbers from 0 to 5 whose bits are set.
fn numbers_in(bits: Int) -> List<Text> {
  List
    .filled_by(6, number => number)
    .filter(number => (bits >> number) % 2 == 1)
    .map(number => "{number}")
}

test "a messy list comes out as the model says, and stays that way" (list: List<Typed>) {
  stamps = list.flat_map(typed => typed.stamps())
  expected = model(Set.of(stamps))
  expect normalize(type_out(list)) == expected
  expect normalize(stamps.join(" ")) == expected
  expect normalize(expected) == expected
}

test "striking off and matching an offer come out as the model says" (
  wanted: List<Typed>,
  owned: List<Typed>,
  offered: List<Typed>,
) {
  lacking = stamps_in(wanted).difference(stamps_in(owned))
  expect still_wanted(entries_in(wanted), entries_in(owned), none) == model(lacking)
  expect still_wanted(entries_in(wanted), [], entries_in(offered))
    == model(stamps_in(wanted).intersection(stamps_in(offered)))
  expect still_wanted(entries_in(wanted), entries_in(owned), entries_in(offered))
    == model(lacking.intersection(stamps_in(offered)))
}

test "every pair of sets of six numbers is split as the model says" {
  for wanted_bits in 0..64 {
    for other_bits in 0..64 {
      wanted = read_list(numbers_in(wanted_bits).join(" "))
      other = read_list(numbers_in(other_bits).join(" "))
      expect still_wanted(wanted, other, none)
        == model(Set.of(numbers_in(wanted_bits & ~other_bits)))
      expect still_wanted(wanted, [], other) == model(Set.of(numbers_in(wanted_bits & other_bits)))
    }
  }
}

test "joined files name the stamps that they name between them" (files: List<Saved>) {
  stamps = files.flat_map(file => file.list.flat_map(typed => typed.stamps()))
  expect normalize(files.map(file => file.text()).join("")) == model(Set.of(stamps))
}

test "of two forms that are equally short, the range wins" { expect normalize("1,2") == "1-2\n" }

test "numbers sort by value, and prefixes by the alphabet" {
  expect normalize("E1 CE1 C100 C20 B5 100 20b 20 3") == "3,20,20b,100,B5,C20,C100,CE1,E1\n"
}
