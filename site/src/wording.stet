// How amounts, points and dates are written on the page.
import icons
import locale
import time { Date }
import ../../share/company { Currency }
import ../../share/contribution { Contribution, Points }
import ../../share/rates { Hundredths, Kind }
import ../../share/split { Percent }
import ../../src/entry { Status }
import ../../src/payout { Order }
import ../../src/roles { Role }

pub table role(which: Role) -> Str {
  :observer => "Observer"
  :founder  => "Founder"
  :lead     => "Lead founder"
}

pub table status(which: Status) -> Str {
  :waiting       => "Waiting"
  :questioned    => "Questioned"
  :vouched       => "Vouched"
  :partly_repaid => "Partly repaid"
  :repaid        => "Repaid"
}

pub table kind(which: Kind) -> Str {
  :hours     => "Time"
  :spending  => "Spending"
  :equipment => "Equipment"
}

pub table order(which: Order) -> Str {
  :oldest_first => "Oldest first"
  :newest_first => "Newest first"
}

pub fn icon(which: Kind) -> icons.Drawing {
  match which {
    :hours => icons.clock
    :spending => icons.receipt
    :equipment => icons.microscope
  }
}

pub fn amount(which: Kind, value: Hundredths, currency: Currency) -> Text {
  if which is :hours { "{locale.number(value)} h" } else { locale.money(value, currency.code) }
}

pub fn points(value: Points) -> Text { locale.number(value, max_decimals: 2) }

pub fn percent(share: Percent) -> Text { "{locale.number(share, decimals: 2)}%" }

// A change in a share, in percentage points.
pub fn signed(change: Percent) -> Text {
  sign = if change < 0 { "−" } else if change > 0 { "+" } else { "" }
  "{sign}{locale.number(change.abs(), decimals: 2)}"
}

pub fn repaid_label(which: Kind, currency: Currency) -> Text {
  if which is :hours { "Hours paid for" } else { "Repaid ({currency.code})" }
}

// What a rate is for.
pub fn unit(which: Kind, currency: Currency) -> Text {
  match which {
    :hours => "an hour"
    :spending => "{currency.symbol}1 spent"
    :equipment => "{currency.symbol}1 of rent saved"
  }
}

pub fn days(first: Date, last: Date) -> Text {
  if first == last { return locale.date(first) }
  "{locale.date(first, if first.year == last.year { :month_and_day } else { :medium })} – {locale.date(last)}"
}

pub fn summary(logged: Contribution, currency: Currency) -> Text {
  "{kind(logged.kind)} · {amount(logged.kind, logged.amount, currency)} · {days(logged.day, logged.last_day())}"
}

pub fn payout_summary(
  which: Kind,
  total: Hundredths,
  entry_count: Int,
  currency: Currency,
) -> Text {
  "{kind(which)} · {amount(which, total, currency)} · {entry_count.with_noun("entry", "entries")}"
}
