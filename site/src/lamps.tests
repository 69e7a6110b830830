import test_tabs { css, open_tab }

// The other tests find a lamp by its name for a screen reader, which nobody else sees.
test "the words on and beside a lamp are its own fault's" with test_tabs {
  tab = open_tab("/")
  for fault in Fault.all {
    selector = ".lamp[aria-label^='{fault.title}']"
    row = match fault {
      :hands_crossed => "Both hands"
      :knees_crossed => "Both knees"
      else => fault.strings[0].label
    }

    expect tab.texts(css("li:has({selector}) .legend")) == [row]
    expect tab.texts(css(selector)) == [fault.trouble.name]
  }
}
