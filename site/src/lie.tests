import ./helpers { yearly }
import ./samples

const visits = samples.all[0]

expect crop_refusal(visits, 4, 7) is none
expect crop_refusal(visits, 4, 6) == :too_few
expect crop_refusal(visits, 0, 11) == :hides_nothing
expect crop_refusal(visits, 7, 4) == :backward
expect crop_refusal(visits, 4, 12) == :no_such_record
expect crop_refusal(yearly([5, 0, 3, 4]), 0, 2) is none
expect crop_refusal(yearly([5, 0, 3, 4]), 1, 3) == :starts_on_zero
expect can_crop(yearly([5, 0, 0, 0])) and not can_crop(yearly([5, 6, 7]))

test "a lie's tricks are in his order, and the start's sign names the one on the axis" {
  everything = Lie {
    crop: Crop { from: 4, to: 8 },
    axis_start: 0.001,
    is_totaled: true,
    is_flipped: true,
    is_inflated: true,
  }

  expect everything.tricks() == [:crop, :total, :flip, :shorten, :inflate]
  expect Lie { axis_start: -0.001 }.tricks() == [:stretch]
  expect Lie {}.chart(visits) == chart.original(visits)
  expect everything.only([:stretch, :flip]) == Lie { is_flipped: true }
}
