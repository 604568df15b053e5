// The model and the record here were written by the first version of the format. If this fails, a
// change would lock customers out of their old bills, so don't write them again to make it pass.

import billpack { Bill, Lines, Model }
import codec
import crc

const saved_model: [u8] = embed "version_1.model"
const saved_record = "BgSiW2DqHMZqJgQBdoa2jXbbBvejUQyk1YsiwfqHfl4H2QT36cRkLKYrQdkD5o4FTnYG/W+Vcw=="

fn issued_bill() -> Bill {
  var calls = Lines(6), sessions = Lines(3), payments = Lines(1)
  calls.add([1725075759, 8828127093, 0, 1609, 81, 81])
  calls.add([1725104298, 8864514452, 0, 335, 18, 99])
  calls.add([1725126711, 8828127093, 0, 14, 3, 102])
  calls.add([1725156349, 3025493501, 2, 1694, 2006, 2108])
  sessions.add([1016, 2, 7998984])
  sessions.add([1307, 4, 7997191])
  payments.add([664])
  summary: List<Int> = [
    40440878, 1, 1725062400, 19996, 20017, 14820, 664, 2999, 4,
    2108, 2006, 8000000, 6, 5113, 423, 5536, 19692, 19692,
  ]

  Bill { summary, sections: [calls, sessions, payments] }
}

test "a bill that version 1 stored still opens" {
  model = Model.from_bytes(saved_model)
  expect model.decode(try codec.from_base64(saved_record)) == issued_bill()
  expect model.to_bytes() == saved_model
}

test "a forged model is refused, or else still returns every amount" {
  set_time_limit(120s)
  mask: u8 = each(1, 2, 0x40)
  var accepted_count = 0
  for at in 4..saved_model.size - 4 {
    var forged = copy saved_model[..saved_model.size - 4]
    forged[at] ^= mask
    forged.put_le32(crc.crc32c(0, forged))
    model = Model.from_bytes(forged) catch :damaged { continue }
    expect model.decode(model.encode(issued_bill())) == issued_bill()
    accepted_count += 1
  }

  expect accepted_count > 0
}
