// The spreadsheets that the page downloads.
import csv
import ./rules/buying { Purchase }
import ./rules/flows { parts_per_mbps }
import ./rules/plan { Plan }
import ./rules/study { Study, full }
import ./words/figures { hundredths_over }
import ./words/names { demand_name, full_lane_name, link_name, outage_name, year_name }
import ./words/sentences { early_end, note_on }

// Each overload, worst first, and then all that's cut off.
pub fn findings_csv(plan: Plan, study: Study) -> Text {
  var sheet = csv.Writer.for_people(',')
  sheet.write_row(["Finding", "When", "Where", "Traffic (Mb/s)", "Capacity (Mb/s)", "Load (%)"])
  for overload in study.overloads {
    sheet.write_row([
      "Overload",
      outage_name(plan, overload.outage),
      full_lane_name(plan, overload.lane).plain(),
      two_places(hundredths_over(overload.load, parts_per_mbps, overload.capacity)),
      "{overload.capacity}",
      two_places(hundredths_over(overload.fullness(), full / 100, 100)),
    ])
  }

  for routing in study.cuts() {
    for demand in routing.cut_off {
      sheet.write_row([
        "Cut off",
        outage_name(plan, routing.outage),
        demand_name(plan, demand).plain(),
        "{demand.mbps}",
        "",
        "",
      ])
    }
  }

  for_excel(sheet.take_text())
}

pub fn to_buy_csv(plan: Plan, purchases: [Purchase]) -> Text {
  var sheet = csv.Writer.for_people(',')
  sheet.write_row(["Due", "Link", "Worst load (%)", "When", "Needs (Mb/s)", "Order (Mb/s)", "Note"])
  for purchase in purchases {
    sheet.write_row([
      year_name(purchase.due),
      link_name(plan, purchase.link),
      two_places(hundredths_over(purchase.fullness, full / 100, plan.outlook.limit)),
      outage_name(plan, purchase.outage),
      "{purchase.need}",
      "{purchase.order}",
      note_on(purchase.remedy),
    ])
  }

  if early_end(plan) is some(why) { sheet.write_row(["", "", "", "", "", "", why.plain()]) }

  for_excel(sheet.take_text())
}

// Excel needs this mark, or it garbles the ʻ in Tongan names.
fn for_excel(text: Str) -> Text { "\u{feff}{text}" }

fn two_places(hundredths: Int) -> Text { "{hundredths / 100}.{(hundredths % 100).zero_pad(2)}" }
