import ./code
import ./input

fn judge(first: Str, second: Str, nights: [Amount]) -> Verdict {
  stay = Stay.of(nights) else panic("the prices are small")
  in_tokyo = input.read_arrival("2027-03-10T15:00", :fixed(540))
  compare(code.parse(first), code.parse(second), stay, in_tokyo).verdict
}

test "a later deadline or a lower charge is more generous" {
  expect judge("3D1N", "4D1N", [100, 100]) == :first_more_generous
  expect judge("3D2N", "3D1N", [100, 0.01]) == :second_more_generous
  expect judge("3652423D1N", "3652424D1N", [100]) == :first_more_generous
  expect judge("0D1N", "NS1N", [100]) == :second_more_generous
}

test "the verdict depends on the stay" {
  expect judge("3D1N", "3D50P", [100]) == :second_more_generous
  expect judge("3D1N", "3D50P", [100, 100]) == :same
  expect judge("3D1N", "3D50P", [100, 100.01]) == :first_more_generous
  expect judge("30D100P", "NS0P", [0]) == :same
}

test "one dearer day rules out more generous" {
  expect judge("31D1P", "30D100P", [100]) == :mixed
  expect judge("9D1P_5D60P_4D1P", "30D50P", [100]) == :mixed
}

test "a no-show counts" {
  expect judge("3D1N_NS1N", "3D1N_NS100P", [100, 100]) == :first_more_generous
  expect judge("3D1N_NS100P", "7D1N_NS1N", [100, 100]) == :mixed
}
