// The first version saved debts in whole millionths. Each of its readers has had one edition.
import server/scenarios { day }
import ../scenes { log_in, restart, skip_ahead, split, titles }
import ./samples { with_old_data }

with scenarios

const anns_edition: [u8] = embed "../../old_data/first_version/ann-1.json"
const bos_edition: [u8] = embed "../../old_data/first_version/bo-1.json"

fn expect_old_editions() {
  expect log_in("ann").get("/editions/1").bytes() == anns_edition
  expect log_in("bo").get("/editions/1").bytes() == bos_edition
}

test "the first version's editions stay byte for byte, through a cutoff and a restart" {
  with_old_data(:first_version, () => {
    expect_old_editions()
    skip_ahead(day)
    restart()
    expect_old_editions()
  })
}

test "the next editions go on from the first version's debts, leftovers and deliveries" {
  with_old_data(:first_version, () => {
    if each(false, true) { restart() }

    skip_ahead(day)
    (ann, bo) = (log_in("ann"), log_in("bo"))
    expect split(ann, 1) == "3 0.333333, 3 0.333333, 4 -0.666666"
    expect split(ann, 2) == "4 -0.333334, 3 0.666666, 3 -0.333333"

    // news5 is a leftover that's been discussed. sport1 has been flagged, but Ann has had it.
    expect titles(ann, 2) == "news5 news6 news7 news8 art6 art7 art8 sport6 sport7 sport8"
    expect ann.get("/editions/2").int_at("left_out") == 6
    expect titles(bo, 2) == "alerts2"
    expect bo.get("/editions/2").text_at("sections.0.items.0.excerpt") == ""
    for reader in [ann, bo] { expect reader.get("/editions").int_at("items.size") == 2 }
  })
}
