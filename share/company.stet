// The company whose founders use this server.
import json { Json }

pub type CompanyName = Text
  where not it.is_blank() and it.char_count() <= 60, "Enter a name of up to 60 characters."

pub table Currency | code: Str | symbol: Str {
  usd              | "USD"     | "$"
  eur              | "EUR"     | "€"
  gbp              | "GBP"     | "£"
  cad              | "CAD"     | "CA$"
  aud              | "AUD"     | "A$"
  chf              | "CHF"     | "CHF "
}

// The time zone decides when a day begins, so that every founder has the same "today".
pub data Company { name: CompanyName, currency: Currency, time_zone: Text }

pub Company is Json

pub const unnamed = Company { name: "Our company", currency: :usd, time_zone: "UTC" }

// What a lead from the server's settings is called until they give their name. A number follows if
// it's taken.
pub const placeholder_name = "Lead founder"
