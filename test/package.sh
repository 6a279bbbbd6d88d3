#!/bin/sh
# Adds the library to a new project, as a user would, and calls it from there. It runs in an empty
# folder.
set -eu

library=$(cd "$(dirname "$0")/.." && pwd)
stet new user tool empty > /dev/null
cd user
stet add "$library" local/savings

cat > src/main.stet << 'END'
import io
import json
import local/savings

fn main() {
  case = json.decode_strict<savings.Case>(io.read_stdin())
  if savings.restate(case).settlement is :recover(amount) { Console.print("recover {amount}") }
  _ = savings.restate(savings.Case { ..case, stores: case.stores + case.stores }) catch refusal {
    Console.print("{refusal}")
  }

  var reissued = copy case
  bill = reissued.stores[0].readings[0]
  reissued.stores[0].readings.push(savings.Reading { ..bill, issued: bill.to })
  Console.print("counted once: {savings.restate(reissued) == savings.restate(case)}")

  term = savings.restate(case).term
  only = savings.Year {
    from: term.from,
    to: term.to,
    guaranteed_kwh: case.contract.fee.guaranteed_kwh,
    fee_paid: case.fee_paid,
    penalty_cap: 700,
  }
  contract = savings.Contract { ..case.contract, yearly: savings.Yearly { years: [only] } }
  if savings.restate(savings.Case { ..case, contract }).years is some(years) {
    Console.print("waived {years[0].restated.penalty_waived}")
  }
}
END

stet run src/main.stet < "$library/examples/chain.json" > out
diff - out << 'END'
recover 1713.17
store "Harrogate": it's listed twice
counted once: true
waived 27.44
END
