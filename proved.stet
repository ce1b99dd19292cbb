// Laws about the package as a whole.

import ./src/fraction { rounding_keeps_order }
import ./src/timestamp { fraction_digits }
import ./timestamps { Form, Interval, iso_8601, rfc_3339, unambiguous }

// This names every form, so a new one can't join a ready profile until someone has decided that.
spec fn is_in_iso_8601(form: Form) -> Bool {
  match form {
    :calendar_date | :week_date | :ordinal_date | :compact | :punctuated => true
    :year_precision | :month_precision | :week_precision | :day_precision => true
    :hour_precision | :minute_precision | :second_precision => true
    :hour_fraction | :minute_fraction | :second_fraction | :decimal_comma => true
    :time_without_offset | :z_offset | :numeric_offset | :hour_offset => true
    :end_of_day | :leap_second | :shortened_end | :end_without_hour => true
    :mixed_styles | :negative_zero_offset | :space_separator | :lower_case => false
  }
}

// This follows the grammar in section 5.6 of the RFC.
spec fn is_in_rfc_3339(form: Form) -> Bool {
  match form {
    :calendar_date | :punctuated | :second_precision | :second_fraction | :leap_second => true
    :z_offset | :numeric_offset | :negative_zero_offset | :lower_case => true
    :week_date | :ordinal_date | :compact | :mixed_styles => false
    :year_precision | :month_precision | :week_precision | :day_precision => false
    :hour_precision | :minute_precision | :hour_fraction | :minute_fraction => false
    :decimal_comma | :time_without_offset | :hour_offset | :space_separator | :end_of_day => false
    :shortened_end | :end_without_hour => false
  }
}

pub proof fn what_the_ready_profiles_hold(form: Form) {
  claim unambiguous.permits(form) == (form is not :end_without_hour)
  claim iso_8601.permits(form) == is_in_iso_8601(form)
  claim rfc_3339.permits(form) == is_in_rfc_3339(form)
}

// A caller who subtracts one end's moment from the other's never gets a negative length, despite
// rounding and leap seconds.
pub proof fn no_length_is_negative(interval: Interval) {
  claim if interval.start.moment() is some(start) and interval.end.moment() is some(end) {
    start <= end
  }

  rounding_keeps_order(fraction_digits(interval.end), fraction_digits(interval.start))
}
