// What older releases of the page wrote, all of which still has to open.

// From before each choice had its limits.
pub const saved_without_limits = `{"limits":{"scar":{"export":50,"local":100},"green":{"export":60,"local":180},"shape":{"export":100,"local":240}},"sorters":[{"id":1,"name":"Guest","next_seed":21,"history":[],"graded":0},{"id":3,"name":"Ana","next_seed":9,"history":[{"fruit":{"scar":40,"green":0,"shape":0,"is_scattered":true,"seed":8},"chosen":"export","took_ms":1500,"led_to_references":true}],"graded":41}],"at_belt":1,"next_id":4}`

// From before there were tests.
pub const saved_without_tests = `{"stet_version":2,"limits":{"scar":{"export":30,"local":100},"green":{"export":60,"local":180},"shape":{"export":100,"local":240}},"sorters":[{"id":1,"name":"Guest","next_seed":21,"history":[],"graded":0},{"id":2,"name":"Ana","next_seed":9,"history":[{"fruit":{"scar":40,"green":0,"shape":0,"is_scattered":true,"seed":8},"chosen":"export","limits":{"scar":{"export":30,"local":100},"green":{"export":60,"local":180},"shape":{"export":100,"local":240}},"took_ms":1500,"led_to_references":false}],"graded":1}],"at_belt":0,"next_id":3}`

// From before each test was saved with its number.
const exam = `{"settings":{"limits":{"scar":{"export":30,"local":100},"green":{"export":60,"local":180},"shape":{"export":100,"local":240}},"pace":8,"pass_mark":80},"seed":1,"answers":[ANSWERS],"finished_on":"2027-03-DAY"}`
const crew = `{"stet_version":2,"limits":{"scar":{"export":30,"local":100},"green":{"export":60,"local":180},"shape":{"export":100,"local":240}},"pace":8,"pass_mark":80,"sorters":[{"id":1,"name":"Guest","next_seed":21,"history":[],"graded":0,"results":{"kept":[],"finished":0},"restarts":0},{"id":2,"name":"Ana","next_seed":5,"history":[],"graded":0,"results":{"kept":[KEPT],"finished":FINISHED},"restarts":0}],"at_belt":1,"next_id":3}`

// Ana has the belt, and has finished a test a day from 1 March, with every orange in Local.
pub fn saved_without_numbers(finished: Int) -> Text {
  all_in_local = exam.replace("ANSWERS", List.filled(78, `"local"`).join(","))
  var kept = List<Text>()
  for day in 1..=finished {
    if day == 1 or day > finished - 4 { kept.push(all_in_local.replace("DAY", day.zero_pad(2))) }
  }

  crew.replace("KEPT", kept.join(",")).replace("FINISHED", "{finished}")
}
