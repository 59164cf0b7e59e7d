import ./examples { ada, figure }

fn verdict(gauge: Gauge, measured: Str, system: System = :metric) -> Text {
  judge(ada(), gauge, figure(measured)).text(gauge, system)
}

test "a door needs the chair's width and its clearance" {
  expect verdict(:width, "82 cm") == "7 cm to spare"
  expect verdict(:width, "750 mm") == "0 cm to spare"
  expect verdict(:width, "72 cm") == "3 cm too narrow"
}

test "a step may be as high as the tolerance" {
  expect verdict(:step, "0 cm") == "4 cm to spare"
  expect verdict(:step, "40 mm") == "0 cm to spare"
  expect verdict(:step, "6 cm") == "2 cm too high"
}

test "a lift has to carry both the traveler and the chair" {
  expect verdict(:load, "200 kg") == "10 kg over the limit"
  expect verdict(:load, "210 kg") == "0 kg to spare"
}

test "a near miss that ordinary rounding would pass is a miss" {
  expect verdict(:width, "29.52 in") == "0.1 cm too narrow"   // It's 74.98 cm.
  expect verdict(:step, "1.58 in") == "0.1 cm too high"       // It's 4.01 cm.
  expect verdict(:load, "462.9 lb") == "1 kg over the limit"  // It's 209.97 kg.
}

test "a miss by a hair is a whole mark short, and a fit by a hair has nothing to spare" {
  expect verdict(:width, "74.9999 cm", system: :imperial) == "¼ in too narrow"
  expect verdict(:step, "4.0001 cm", system: :imperial) == "¼ in too high"
  expect verdict(:load, "209.9999 kg", system: :imperial) == "1 lb over the limit"
  expect verdict(:width, "75.6 cm", system: :imperial) == "0 in to spare"
  expect verdict(:load, "210.9999 kg") == "0 kg to spare"
}

test "every converted figure is rounded against the trip" {
  expect write_measured(figure("80 cm"), :width, :imperial) == "31¼ in"
  expect write_measured(figure("2.6 cm"), :step, :imperial) == "1¼ in"
  expect write_measured(figure("500 lb"), :load, :metric) == "226 kg"
  expect write_need(ada(), :width, :imperial) == "29¾ in"
  expect write_need(ada(), :step, :imperial) == "1½ in"
  expect write_own(figure("200 kg"), :load, :imperial) == "441 lb"
  expect verdict(:width, "80 cm", system: :imperial) == "1¾ in to spare"
}

test "a figure keeps all of its digits in the unit that it was typed in" {
  (text, gauge, system) = each(
    ("31.3125 in", Gauge.width, System.imperial),
    ("1.5 in", :step, :imperial),
    ("150.05 lb", :load, :imperial),
    ("4.25 cm", :step, :metric),
    ("68.75 kg", :load, :metric),
  )
  expect write_measured(figure(text), gauge, system) == text
  expect write_own(figure(text), gauge, system) == text
}

test "a figure that's missing on either side is unknown" {
  expect judge(ada(), each(Gauge.width, :step, :load), none) == :unknown
  expect judge(Traveler { ..ada(), body_weight: none }, :load, figure("900 kg")) == :unknown
  expect judge(ada(), :width, figure("90 kg")) == :unknown
}
