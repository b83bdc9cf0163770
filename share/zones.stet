// The time zones that a tour can be in.
pub table Zone | label: Str | iana_name: Str {
  eastern      | "Eastern"  | "America/New_York"
  central      | "Central"  | "America/Chicago"
  mountain     | "Mountain" | "America/Denver"
  arizona      | "Arizona"  | "America/Phoenix"
  pacific      | "Pacific"  | "America/Los_Angeles"
  alaska       | "Alaska"   | "America/Anchorage"
  hawaii       | "Hawaii"   | "Pacific/Honolulu"
}
