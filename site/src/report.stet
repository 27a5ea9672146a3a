// The findings as a spreadsheet: each overload, worst first, and then all that's cut off.
import csv
import ./rules/flows { parts_per_mbps }
import ./rules/plan { Plan }
import ./rules/study { Study, full }
import ./words { demand_name, full_lane_name, hundredths_over, outage_name }

pub fn findings_csv(plan: Plan, study: Study) -> Text {
  var sheet = csv.Writer.for_people(',')
  sheet.write_row(["Finding", "When", "Where", "Traffic (Mb/s)", "Capacity (Mb/s)", "Load (%)"])
  for overload in study.overloads {
    sheet.write_row([
      "Overload",
      outage_name(plan, overload.outage),
      full_lane_name(plan, overload.lane),
      two_places(hundredths_over(overload.load, parts_per_mbps, overload.capacity)),
      "{overload.capacity}",
      two_places(hundredths_over(overload.fullness(), full / 100, 100)),
    ])
  }

  for routing in study.cuts() {
    for demand in routing.cut_off {
      sheet.write_row([
        "Cut off",
        outage_name(plan, routing.outage),
        demand_name(plan, demand),
        "{demand.mbps}",
        "",
        "",
      ])
    }
  }

  // Excel needs this mark, or it garbles the ʻ in Tongan names.
  "\u{feff}{sheet.take_text()}"
}

fn two_places(hundredths: Int) -> Text { "{hundredths / 100}.{(hundredths % 100).zero_pad(2)}" }
