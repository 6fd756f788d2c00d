// Values that several modules' tests share.
import time { Date }
import ./cases { Case }
import ./impact { Impact, Losses, Neighbor, Sales }
import ./territory { Contract, Percent }

pub fn date(text: Str) -> Date { Date.parse(text) else panic("that's a date") }

// Ann's store loses this share of its sales, and her threshold is 5%.
pub fn loss_of(percent: u8) -> Impact {
  (lost, left) = (Int(percent), 100 - Int(percent))
  Impact {
    store: Neighbor { id: "corner", name: "Corner" },
    contract: Contract {
      owner: "ann",
      starts_on: date("1970-01-01"),
      ends_on: date("2034-12-31"),
      threshold_percent: 5.0,
    },
    sales: Sales { baseline_yen: 100, today_yen: 100, before_yen: 100, after_yen: left },
    losses: Losses {
      to_recent_openings_yen: 0,
      to_approved_sites_yen: 0,
      to_this_site_yen: lost,
      combined_yen: lost,
      combined_percent: Percent.units(lost * 100),
    },
    recent_openings: [],
    approved_sites: [],
    is_entitled: percent > 5,
  }
}

// She was told of a loss of 10% on 1970-01-01.
pub fn anns_case() -> Case { Case("site", loss_of(10), "dev", Moment.epoch()) }
