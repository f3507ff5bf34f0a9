// The six dialogs that each change one saved value.
import test_tabs { css }
import server/scenarios
import ./helpers { by_preference, planned }
import ./main { play }

with scenarios

// `is_private` is whether what's typed in it has to be kept off the device.
table Dialog | clicks: [Str]                               | is_private: Bool {
  tag        | ["Change name tag"]                         | false
  contact    | ["Change contact details"]                  | true
  gender     | ["Your gender and wishes", "Change gender"] | true
  wishes     | ["Your gender and wishes", "Change wishes"] | true
  note       | ["Open card for bo", "Note about bo"]       | true
  own_table  | ["Give a table to ann"]                     | false
}

test "only a name tag and a table number may be stored on the device, and Cancel closes each"
    with test_tabs {
  dialog = Dialog.all[each(0..Dialog.all.size)]
  play(() => {
    party = planned(by_preference())
    (ann, _) = (party.signed_up_as("ann", :woman), party.arrived_as("bo", :man))
    if dialog is :note {
      party.check_in("ann")
      _ = party.next_round()
    }

    tab = if dialog is :own_table { party.open_desk() } else { party.open_phone(ann) }
    for target in dialog.clicks { tab.click(target) }
    expect tab.attribute(css("dialog form"), "data-never-store")
      == if dialog.is_private { "" } else { none }
    tab.click("Cancel")
    expect tab.count(css("dialog form")) == 0
  })
}
