// What the tests in this folder share.

import timestamps { Form, Problem, Profile, unambiguous }

pub const everything: Profile = Profile.of(Form.all)
pub const any_offset: Profile = unambiguous.allowing([:unusual_offset])

// Leaves each form out of the profile in turn, and returns those that a text is refused without.
// Each refusal has to name its form, and those forms alone have to give the same answer.
pub fn needed_forms<T: Equal>(
  profile: Profile,
  read_under: fn(Profile) -> T fails Problem,
) -> List<Form> {
  var needed = List<Form>()
  for form in Form.all {
    _ = read_under(profile.without([form])) catch problem {
      expect problem == :not_permitted(form)
      needed.push(form)
    }
  }

  expect read_under(Profile.of(needed)) == read_under(profile)
  needed
}

pub fn form_names(forms: [Form]) -> Text { forms.map(form => form.name).join(" ") }
