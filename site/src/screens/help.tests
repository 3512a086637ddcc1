import test_tabs { css, open_tab }
import ../driving { text_of }
import ../rules/choice { Choice }
import ../words { bend_after, between, steering_called, tail_goes }

with test_tabs

test "the three things that the help says about trailers are so" {
  tab = open_tab("/")
  tab.click("Help")
  tips = tab.texts(css(".help section:first-child li"))
  expect tips.size == 3

  steering = steering_called("½ turn {between(tips[0], "Steer ", ",")}")
  expect tail_goes(steering) == between(tips[0], "the tail goes to your ", ".")

  // A positive bend has the trailer on her right.
  expect tips[1] == "To take a bend out, steer toward the side that the trailer is on."
  expect bend_after(10.0, Choice(steering_called("½ turn right"), 2), 2) < 8.0

  expect tips[2] == "A straight wheel doesn't hold a bend. In reverse, it grows by itself."
  expect bend_after(10.0, Choice(:straight, 1), 2) > 12.0
}

test "the help gives the limits that a roll is judged by" {
  tab = open_tab("/")
  tab.click("Help")
  help = text_of(tab, ".help p")
  expect between(help, "has gone ", " m.").to_int() == rig.last_step / rig.steps_per_meter
  expect between(help, "no bend of ", "°") == "60"
}

test "the help says that a call waits, and what happens with none" {
  tab = open_tab("/")
  tab.click("Help")
  help = text_of(tab, ".help p")
  expect help.contains("A call takes effect at the next whole meter.")
  expect help.contains("With no call, the wheel straightens at 8 m.")
}

test "the help says what one roll can't tell" {
  tab = open_tab("/")
  tab.click("Help")
  expect tab.has_text(
    css(".help"),
    "One roll can't always tell the amount of steering from its timing.",
  )
}

test "the help explains lining up, when it's offered and its key" {
  tab = open_tab("/")
  tab.click("Help")
  help = text_of(tab, ".help p")
  expect between(help, "lines up if it passes, and arrives with a bend of ", "° or less") == "10"
  expect between(help, "is offered when ", ".")
    == "you turned the wheel, the rig rolled on past your mark, and a second steer from there can line it up"
  expect text_of(tab, ".help dl").contains("Line it up")
}

test "the help explains gentle steering, when it can be changed and its key" {
  tab = open_tab("/")
  tab.click("Help")
  help = text_of(tab, ".help p")
  expect between(help, "told to stop at ", ".") == "half a turn"
  expect between(help, "You can change it ", ",") == "while you're choosing a first roll"
  expect help.contains("starts with another bend instead.")
  expect text_of(tab, ".help dl").contains("Gentle steering on or off")
}
