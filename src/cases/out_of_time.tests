// The two refusals for lack of time: a project that's impossible, and one that no order fits.
import server/scenarios
import ../main { refusal, run_on, short_output, with_tool }

// Bob has 24h left, of which logo takes 8h. Every order puts logo first, in the middle of them.
fn contract_ends(icons: Str) -> Text {
  """
    start 2027-01-04;person ann;person bob;off 2027-01-07..9999-12-31 contract ended
    task brief;who ann;effort 4h
    task icons;who bob;{icons}
    task logo;who bob;effort 8h;after brief
    task site;who ann;effort 16h;after logo
    """
}

test "a task that wouldn't fit even by itself can't be finished" with scenarios {
  with_tool(() => {
    expect run_on("", contract_ends("effort 25h"))
      == refusal("'icons' can't be finished by the end of the year 9999")
  })
}

test "a project that only the orders can't fit isn't called impossible" with scenarios {
  with_tool(() => {
    expect run_on(each("", "--daily", "--why site"), contract_ends("effort 16h"))
      == refusal("found no schedule with time for icons (bob), though one may exist")
  })
}

test "a deadline can lead to a schedule where none was found" with scenarios {
  with_tool(() => {
    expect short_output("--daily", contract_ends("effort 16h;deadline 2027-01-06")) == """
      ann
        Mon 04  4h of 8h  09:00-13:00 brief
        Thu 07  8h of 8h  09:00-17:00 site
        Fri 08  8h of 8h  09:00-17:00 site
      bob
        Mon 04  8h of 8h  09:00-17:00 icons
        Tue 05  8h of 8h  09:00-17:00 icons
        Wed 06  8h of 8h  09:00-17:00 logo

      """
  })
}

test "it may be a milestone that no order has time for" with scenarios {
  with_tool(() => {
    lines = """
      start 9999-12-30;person ann
      task a;who ann;effort 8h
      task b;who ann;effort 8h
      milestone dry;after a +1d, b +1d
      """
    expect run_on("", lines)
      == refusal("found no schedule with time for dry (milestone), though one may exist")
    expect run_on("", lines.replace("+1d", "+2d"))
      == refusal("'dry' can't be finished by the end of the year 9999")
  })
}
