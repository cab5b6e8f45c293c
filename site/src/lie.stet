// A lie that students build: their tricks and settings, and the limits on what they can choose.
import json { Json }
import ./chart { Chart, Crop }
import ./rehearsal { is_allowed }
import ./series { Figure, Series }
import ./tricks { Trick }

// Both tricks on the axis's start share one setting, so it can't be both shortened and stretched.
pub data Lie {
  crop: Crop? = none,
  axis_start: Figure = 0,
  is_totaled: Bool = false,
  is_flipped: Bool = false,
  is_inflated: Bool = false,
}

pub Lie is Json

// The start's sign names its trick. At 0 the lie doesn't have it, whichever it is.
pub fn Lie.axis_trick(self) -> Trick {
  if @axis_start > 0 { :shorten } else { :stretch }
}

pub fn Lie.has(self, trick: Trick) -> Bool {
  // Other claims rest on this, so the sign is restated where a slip in `axis_trick` can't reach it.
  claim if trick == :shorten { result == (@axis_start > 0) }
  claim if trick == :stretch { result == (@axis_start < 0) }

  match trick {
    :crop => @crop is not none
    :total => @is_totaled
    :flip => @is_flipped
    :shorten | :stretch => @axis_start != 0 and trick == @axis_trick()
    :inflate => @is_inflated
  }
}

// Its tricks, in the order that he plays them.
pub fn Lie.tricks(self) -> List<Trick> {
  claim every trick: Trick { result.has(trick) == @has(trick) }

  Trick.all.filter(trick => @has(trick))
}

// Adds a trick that needs no setting. The others are added by giving them one.
pub fn Lie.plus(self, trick: Trick) -> Lie {
  match trick {
    :total => Lie { ..self, is_totaled: true }
    :flip => Lie { ..self, is_flipped: true }
    :inflate => Lie { ..self, is_inflated: true }
    :crop | :shorten | :stretch => self
  }
}

// The lie without any other tricks, or their settings.
pub fn Lie.only(self, kept: [Trick]) -> Lie {
  claim every trick: Trick { result.has(trick) == (@has(trick) and kept.has(trick)) }
  claim result.crop is none or result.crop == @crop
  claim result.axis_start == 0 or result.axis_start == @axis_start

  Lie {
    crop: if kept.has(:crop) { @crop } else { none },
    axis_start: if kept.has(@axis_trick()) { @axis_start } else { 0 },
    is_totaled: @is_totaled and kept.has(:total),
    is_flipped: @is_flipped and kept.has(:flip),
    is_inflated: @is_inflated and kept.has(:inflate),
  }
}

// Whether students could have built it from these figures.
pub fn Lie.suits(self, series: Series) -> Bool {
  claim result == if @crop is some(crop) { is_allowed(crop, series) } else { true }

  crop = @crop else return true
  crop_refusal(series, crop.from, crop.to - 1) is none
}

// The chart with all of its tricks on.
pub fn Lie.chart(self, series: Series) -> Chart {
  require @suits(series)

  chart.plot(series, @crop else chart.uncropped(series), @tricks(), axis_start: @axis_start)
}

pub type CropRefusal = no_such_record | backward | hides_nothing | too_few | starts_on_zero

// Why a crop can't keep the records from position `first` to position `last`, or none if it can.
pub fn crop_refusal(series: Series, first: Size, last: Size) -> CropRefusal? {
  // Their limits are just the same as his.
  claim (result is none)
    == (first <= last < series.records.size
      and is_allowed(Crop { from: first, to: last + 1 }, series))

  if last < first { return :backward }
  if last >= series.records.size { return :no_such_record }
  kept = last - first + 1
  if kept == series.records.size { return :hides_nothing }
  if kept < fewest_kept(series) { return :too_few }
  if series.records[first].value == 0 { return :starts_on_zero }
  none
}

pub fn fewest_kept(series: Series) -> Int { max(3, series.records.size.ceil_div(3)) }

pub fn can_crop(series: Series) -> Bool {
  claim if result { crop_refusal(series, 0, series.records.size - 2) is none }
  claim if not result {
    every crop: Crop { not is_allowed(crop, series) }
  }

  fewest_kept(series) < series.records.size
}
