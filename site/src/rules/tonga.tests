import ./flows { parts_per_mbps }
import ./routing { route }

test "on an ordinary day, Lifuka's traffic divides at Tongatapu" {
  loads = route(tonga(), :nothing).loads.map(load => load / parts_per_mbps)

  // Lifuka gets 120 from Fiji and 60 from Tongatapu, half by cable and half by microwave.
  expect loads[6] == 90 and loads[16] == 90
}
