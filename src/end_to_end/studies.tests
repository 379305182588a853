// The studies and sheets that the tests of several topics share.

pub const oven: Str = """
  trials 8
  setting Heat | 180 °C | 200 °C
  setting Time | short | long
  setting Fan | off | on
  setting Rack
  pair Heat * Time
  """

// The results are 50 + 5 Heat - 2 Fan + 1 Heat × Time, with high as 1 and low as -1. An estimate
// is the whole change from low to high, so it's twice that.
pub const oven_results: Str = """
  run,trial,Heat,Time,Fan,Rack,result
  1,5,200 °C,long,off,low,58
  2,8,180 °C,short,off,low,48
  3,1,200 °C,long,on,high,54
  4,3,200 °C,short,on,low,52
  5,2,180 °C,long,on,low,42
  6,7,200 °C,short,off,high,56
  7,4,180 °C,short,on,high,44
  8,6,180 °C,long,off,high,46
  """

pub const two_settings: Str = "trials 4\nsetting Heat\nsetting Time\n"
pub const three_settings: Str = "trials 8\nsetting Heat\nsetting Time\nsetting Rack\n"
pub const four_settings: Text = "{three_settings}setting Gate\n"

// By chance, it was Monday just where Heat × Rack is low.
pub const two_days: Str = """
  run,trial,Heat,Time,Rack,Gate,result,Day
  1,7,high,low,low,high,11.8,Monday
  2,4,low,low,high,high,8.3,Monday
  3,5,high,high,low,low,11.5,Monday
  4,2,low,high,high,low,8.1,Monday
  5,6,low,high,low,high,7.9,Tuesday
  6,1,high,high,high,high,12.4,Tuesday
  7,3,high,low,high,low,12.0,Tuesday
  8,8,low,low,low,low,7.2,Tuesday

  """

pub const two_days_ranking: Str = """
  The mean of the 8 results is 9.90.
  Column "Day" isn't in the study. If it's a setting, add it to see its pairs.

  Rank  Estimate  Size              Mask  Effect
     1     +4.05  ################  001   Heat
     2     +0.60  ##                100   Rack
     3     +0.40  ##                111   Gate
     4     +0.15  #                 010   Time
     5     -0.10                    011   Heat × Time
                                            or Rack × Gate
     6     -0.05                    101   Heat × Rack
                                            or Time × Gate
                                            or column "Day"
     7     -0.05                    110   Heat × Gate
                                            or Time × Rack
  """

pub const gate_results: Str = """
  run,trial,Heat,Time,Rack,Gate,result
  1,5,high,high,low,low,11.5
  2,8,low,low,low,low,7.2
  3,1,high,high,high,high,12.4
  4,3,high,low,high,low,12.0
  5,2,low,high,high,low,8.1
  6,7,high,low,low,high,11.8
  7,4,low,low,high,high,8.3
  8,6,low,high,low,high,7.9

  """

pub const lids: Str = embed "../../examples/lids.txt"
pub const lids_results: [u8] = embed "../../examples/lids-results.csv"

pub const bakes: Str = """
  trials 8
  setting Heat | 180 °C | 200 °C
  setting Time | short | long
  setting Rack
  pair Heat * Time
  """

pub const bakes_sheet: Str = """
  run,trial,Heat,Time,Rack,result
  1,7,200 °C,short,low,
  2,1,200 °C,long,high,
  3,4,180 °C,short,high,
  4,8,180 °C,short,low,
  5,3,200 °C,short,high,
  6,2,180 °C,long,high,
  7,5,200 °C,long,low,
  8,6,180 °C,long,low,
  """

pub const bake_days: Str = """
  run,trial,Heat,Time,Rack,result,Day
  1,7,200 °C,short,low,52.1,mon
  2,1,200 °C,long,high,54.3,tue
  3,4,180 °C,short,high,48.7,mon
  4,8,180 °C,short,low,48.2,mon
  5,3,200 °C,short,high,51.6,mon
  6,2,180 °C,long,high,49.9,tue
  7,5,200 °C,long,low,54.8,tue
  8,6,180 °C,long,low,50.4,tue

  """

// Types a result at the end of each row. They're in the order of the runs, with spaces between
// them.
pub fn with_results(blank: Str, results: Str) -> Text {
  lines = blank.lines()
  var text = "{lines[0]}\n"
  for i, result in results.words().list() { text.add("{lines[i + 1]}{result}\n") }
  text
}
