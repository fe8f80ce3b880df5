// What someone is told when several things stand in a combination's way.
import calls { ExportCall }
import server/scenarios { TestClient }
import ../share/combinations { bands }
import ../share/records { Record }
import ./account { lead, worker }
import ./fitting
import ./helpers { entered, reserved, reserving, retire, stock_four_colors }
import ./main { play }
import ./reservations

with scenarios

fn refusal_of<T: Owned>(caller: TestClient, call: ExportCall<T>) -> Text {
  _ = caller.send(call) catch refusal { return copy refusal.message }
  ""
}

test "a reservation is named first, then a bird, then a lack of bands, and then what's held back" {
  play(() => {
    stock_four_colors(of_each: 5)
    (ann, bo) = (worker("Ann"), worker("Bo"))
    anns = reserved(ann, "RY-GB")
    lead().send(Server.reservations.release(reserved(bo, "GB-GY")))
    (bird, bos) = (entered("GB-RR"), reserved(bo, "GG-RY"))

    // The page asks for a twin before it reserves a choice by hand.
    asking = Server.reservations.twin_of(bands("GB-RY"))
    rearranging = Server.fitting.fit(anns, Record {}, bands("GB-RY"))
    advice = "If your bird does wear this order, keep its reservation and ask a lead."
    for step, (to_chooser, to_fitter) in [
      ("GG-RY, which Bo has reserved.", "GG-RY, which is reserved."),
      ("GB-RR, which is on a bird.", "GB-RR, which is on a bird."),
      (
        "GB-GY, which is held back. A lead released it, and Bo hasn't answered yet, so it may be on a bird.",
        "GB-GY, which is held back after a lead's release.",
      ),
    ] {
      if step == 1 { bo.send(Server.reservations.release(bos)) }
      if step == 2 { retire(bird) }
      expect refusal_of(ann, asking) == "GB-RY is too much like {to_chooser}"
      expect refusal_of(ann, reserving(["GB-RY"])) == "GB-RY is too much like {to_chooser}"
      expect refusal_of(ann, rearranging) == "GB-RY is too much like {to_fitter} {advice}"
    }

    no_white = "There aren't enough free white bands for GB-GW."
    expect refusal_of(ann, Server.reservations.twin_of(bands("GB-GW"))) == no_white
    expect refusal_of(ann, reserving(["GB-GW"])) == no_white
    expect refusal_of(ann, reserving(["RY-GW"]))
      == "RY-GW is too much like RY-GB, which Ann has reserved."
  })
}
