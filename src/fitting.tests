import keys
import server/scenarios
import ./shop { Fitment, load, suggested }
import ./stores { with_gasket_comebacks, with_pumps_and_towels }

with scenarios
with Keys, keys.KeyChecks = shop.test_keys()

test "only parts that fit are suggested" {
  with_pumps_and_towels(() => {
    expect suggested("vehicle=f150&sku=pump-2") == "gasket-2 coolant-2"
    expect suggested("vehicle=unknown&sku=pump-1") == "" and suggested("sku=pump-1") == ""

    load("fitments", [Fitment { sku: "gasket-2", vehicle: "f150", fits: false }])
    load("parts", [shop.Part { sku: "coolant-1", part_type: "coolant", is_universal: true }])
    expect suggested("vehicle=f150&sku=pump-2") == "coolant-1 coolant-2"
    expect suggested("vehicle=civic&sku=pump-1") == "gasket-1 coolant-1"
    expect suggested("sku=pump-1") == "coolant-1"
  })
}

// What's suggested with a pump for the civic, for no vehicle and for a golf.
fn suggested_by_vehicle() -> List<Text> {
  ["civic", "", "golf"].map(vehicle => suggested("sku=P1&vehicle={vehicle}"))
}

test "a universal part that doesn't fit the civic isn't offered for it, until it does" {
  with_gasket_comebacks(() => {
    load("fitments", [Fitment { sku: "G1", vehicle: "civic", fits: false }])
    load("parts", [shop.Part { sku: "G1", part_type: "gasket", is_universal: true }])
    expect suggested_by_vehicle() == ["", "", "G1"]
    load("fitments", [Fitment { sku: "G2", vehicle: "civic" }])
    expect suggested_by_vehicle() == ["G2", "", "G1"]
    load("fitments", [Fitment { sku: "G1", vehicle: "civic", fits: true }])
    expect suggested_by_vehicle() == ["G1 G2", "G1", "G1"]
  })
}
