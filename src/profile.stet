// Decides which forms a text uses, and whether its reader permits them.

import ./duration_syntax { WrittenDuration }
import ./form { Form }
import ./problem { Problem }
import ./syntax { Style, Unit, Written, WrittenOffset }
import ./timestamp { Precision, Timestamp, clock_unit, precision_of }

pub data Profile { forms: Set<Form> }

pub fn Profile.of(forms: [Form]) -> Profile {
  claim every form: Form { result.permits(form) == forms.has(form) }

  Profile { forms: Set.of(forms) }
}

pub fn Profile.permits(self, form: Form) -> Bool { @forms.has(form) }

pub fn Profile.allowing(self, forms: [Form]) -> Profile {
  claim every form: Form { result.permits(form) == (@permits(form) or forms.has(form)) }

  Profile { forms: @forms.union(Set.of(forms)) }
}

pub fn Profile.without(self, forms: [Form]) -> Profile {
  claim every form: Form {
    result.permits(form) == (@permits(form) and not forms.has(form))
  }

  Profile { forms: @forms.difference(Set.of(forms)) }
}

fn check_form(form: Form, profile: Profile) fails Problem {
  if not profile.permits(form) { fail :not_permitted(form) }
}

pub fn check_forms(written: Written, profile: Profile) fails Problem {
  claim succeeds == is_permitted(written, profile)

  last_unit = forms_of_last_unit(written)
  for form in Form.all {
    if has_form(written, last_unit, form) { check_form(form, profile) }
  }
}

pub spec fn is_permitted(written: Written, profile: Profile) -> Bool {
  every form: Form {
    if has_form(written, forms_of_last_unit(written), form) { profile.permits(form) }
  }
}

// Each end may keep to one style, and the interval still have both.
pub fn check_styles(start: Written, end: Written, profile: Profile) fails Problem {
  claim succeeds == (profile.permits(:mixed_styles) or are_in_one_style(start, end))

  has_compact = has_style(start, :compact) or has_style(end, :compact)
  has_punctuated = has_style(start, :punctuated) or has_style(end, :punctuated)
  if has_compact and has_punctuated { check_form(:mixed_styles, profile) }
}

pub spec fn are_in_one_style(start: Written, end: Written) -> Bool {
  (fits_style(start, :compact) and fits_style(end, :compact))
    or (fits_style(start, :punctuated) and fits_style(end, :punctuated))
}

pub spec fn fits_style(written: Written, style: Style) -> Bool {
  clock_style = written.time?.clock.style else :either
  offset_style = written.time?.offset?.size?.style else :either
  every used in [written.date.style, clock_style, offset_style] { used == style or used is :either }
}

table precision_form(precision: Precision) -> Form {
  :year   => :year_precision
  :month  => :month_precision
  :week   => :week_precision
  :day    => :day_precision
  :hour   => :hour_precision
  :minute => :minute_precision
  :second => :second_precision
}

table fraction_form(unit: Unit) -> Form {
  :hour   => :hour_fraction
  :minute => :minute_fraction
  :second => :second_fraction
}

// The forms for a timestamp's smallest unit, and for any fraction of that unit.
data UnitForms { precision: Form, fraction: Form? }

fn forms_of_last_unit(written: Written) -> UnitForms {
  fraction = if written.time is some(time) and time.decimals is not none {
    fraction_form(time.clock.last)
  } else {
    none
  }

  UnitForms { precision: precision_form(precision_of(written)), fraction }
}

// The last unit's forms are passed in, since finding them again for each form is slower.
fn has_form(written: Written, last_unit: UnitForms, form: Form) -> Bool {
  Written { date, time, borrowed } = written
  match form {
    :calendar_date => date.fields is :year(_) | :month(_, _) | :calendar_day(_, _, _)
    :week_date => date.fields is :week(_, _) | :week_day(_, _, _)
    :ordinal_date => date.fields is :ordinal_day(_, _)

    :compact => has_style(written, :compact)
    :punctuated => has_style(written, :punctuated)
    :mixed_styles => has_style(written, :compact) and has_style(written, :punctuated)

    :year_precision | :month_precision | :week_precision | :day_precision | :hour_precision
      | :minute_precision | :second_precision => form == last_unit.precision

    :hour_fraction | :minute_fraction | :second_fraction => form == last_unit.fraction
    :decimal_comma => time?.decimals?.mark == ','

    :time_without_offset => time is not none and time?.offset is none
    :z_offset => time?.offset?.mark is some('Z' | 'z')
    :numeric_offset => time?.offset?.size is not none
    :hour_offset => time?.offset?.size?.last == :hour
    :negative_zero_offset => time?.offset is some(offset) and is_negative_zero(offset)

    :space_separator => time?.separator == ' '
    :lower_case => time?.separator == 't' or time?.offset?.mark == 'z'
    :end_of_day => time is some(written_time) and written_time.is_end_of_day()
    :leap_second => time?.clock.second == 60

    :shortened_end => borrowed is not :nothing
    :end_without_hour => borrowed is :hour

    // A timestamp is never a duration. `check_duration_forms` asks for this form.
    :duration => false

    :unusual_offset => time?.offset is some(offset) and is_unusual(offset)
  }
}

fn has_style(written: Written, style: Style) -> Bool {
  written.date.style == style
    or written.time?.clock.style == style
    or written.time?.offset?.size?.style == style
}

fn is_negative_zero(offset: WrittenOffset) -> Bool {
  offset.mark == '-' and offset.size is some(size) and size.hour == 0 and size.minute == 0
}

// No place keeps such an offset, so the text more likely means something else, as 09:00-17:00 does.
fn is_unusual(offset: WrittenOffset) -> Bool {
  max_hours = if offset.mark == '-' { 12 } else { 14 }
  offset.size is some(size) and size.hour * 60 + size.minute > max_hours * 60
}

pub fn check_duration_forms(written: WrittenDuration, profile: Profile) fails Problem {
  claim succeeds == is_duration_permitted(written, profile)

  check_form(:duration, profile)
  if written.time is some(time) and time.decimals() is some(decimals) {
    check_form(fraction_form(time.last_unit()), profile)
    if decimals.mark == ',' { check_form(:decimal_comma, profile) }
  }
}

pub spec fn is_duration_permitted(written: WrittenDuration, profile: Profile) -> Bool {
  if not profile.permits(:duration) { return false }

  time = written.time else return true
  decimals = time.decimals() else return true
  (decimals.mark != ',' or profile.permits(:decimal_comma)) and match time.last_unit() {
    :hour => profile.permits(:hour_fraction)
    :minute => profile.permits(:minute_fraction)
    :second => profile.permits(:second_fraction)
  }
}

// An end that was worked out from a duration has no spelling, so only its value needs forms.
pub fn check_worked_out_forms(stamp: Timestamp, profile: Profile) fails Problem {
  claim succeeds == is_worked_out_permitted(stamp, profile)

  check_form(precision_form(stamp.precision), profile)

  unit = clock_unit(stamp.precision) else return
  if stamp.decimal_places() > 0 { check_form(fraction_form(unit), profile) }
  if stamp.offset is none { check_form(:time_without_offset, profile) }
}

pub spec fn is_worked_out_permitted(stamp: Timestamp, profile: Profile) -> Bool {
  profile.permits(precision_form(stamp.precision))
    and (stamp.time is none or stamp.offset is not none or profile.permits(:time_without_offset))
    and (stamp.decimal_places() == 0 or match stamp.precision {
      :hour => profile.permits(:hour_fraction)
      :minute => profile.permits(:minute_fraction)
      else => profile.permits(:second_fraction)
    })
}
