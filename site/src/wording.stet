// How amounts, points and dates are written on the page.
import locale
import time { Date }
import ../../share/company { Currency }
import ../../share/rates { Kind }

// What a rate is for.
pub fn unit(kind: Kind, currency: Currency) -> Text {
  match kind {
    :hours => "an hour"
    :spending => "{currency.symbol}1 spent"
    :equipment => "{currency.symbol}1 of rent saved"
  }
}

pub fn days(first: Date, last: Date) -> Text {
  if first == last { locale.date(first) } else { "{locale.date(first)} – {locale.date(last)}" }
}
