// The list of classes.
import fields
import icons { Icon }
import locale
import extra/data_table
import ../rules/course { Course, Weekday, minute_of }
import ../state
import ./class_form { ClassForm }
import ./controls { IconButton }
import ./tables { all_rows, words_column }
import ./words { staffing, times }

type Editing = nothing | new_class | saved(Course)

data Row { id: Int, name: Text, student: Text, building: Text, staffing: Text, meetings: Int }
Row is fields.Fields

var editing = Editing.nothing

pub fn add_class() { @editing = :new_class }

fn Row.of(course: Course) -> Row {
  Row {
    id: course.id,
    name: course.name,
    student: course.student,
    building: course.building,
    staffing: staffing(course, state.quote),
    meetings: course.dates(state.plan.term).size,
  }
}

fn remove(course: Course) {
  state.change("Removed {course.name}.", plan => plan.remove_course(course.id))
}

pub view Classes() {
  var query = all_rows
  live columns = [
    data_table.column("name", "Class", cell_class: "wrap"),
    data_table.column("student", "Student", cell_class: "wrap"),
    words_column("pattern", "Meets"),
    data_table.column("building", "Where", cell_class: "wrap"),
    data_table.column("staffing", "Needs"),
    data_table.column("meetings", "Meetings"),
    data_table.actions_column("Actions", width: 96),
  ]
  live rows = state.plan.courses.map(course => Row.of(course))
  live table =
    data_table.table(@rows, row => "{row.id}", @columns, @query, on.query: @query = value)

  <section id="classes">
    <header>
      <hgroup>
        <h2>"Classes"</h2>
        <p>"Enter each class once. Its pattern is spread over the term, around the holidays."</p>
      </hgroup>
      <button class="primary" on.click={add_class()}><Icon name={icons.plus}/>"Add a class"</button>
    </header>
    <data_table.Table table={@table} label="The term's classes" empty="There are no classes yet.">
      view cell(row, field) {
        course = state.plan.course(row.id) else return
        match field {
          "name" => <strong>{row.name}</strong>
          "pattern" => <Pattern course={course}/>
          "meetings" if row.meetings == 0 => <span class="badge warning">"Never meets"</span>
          "actions" => <span class="row-buttons">
            <IconButton
              icon={icons.pencil}
              label="Edit {row.name}"
              on.click={@editing = :saved(course)}
            />
            <IconButton icon={icons.trash_2} label="Remove {row.name}" on.click={remove(course)}/>
          </span>
          else => "{@table.cell_text(row, field)}"
        }
      }
    </data_table.Table>
  </section>
  match @editing {
    :nothing => {}
    :new_class => <ClassForm saved={none} on.close={@editing = :nothing}/>
    :saved(course) => <ClassForm
      saved={state.plan.course(course.id) else course}
      on.close={@editing = :nothing}
    />
  }
}

view Pattern(course: Course) {
  live days = Weekday.all.filter(day => course.days.has(day)).map(day => "{day.short}").join(" ")

  <div class="two-lines">
    <span>"{@days}, {times(minute_of(course.start), minute_of(course.end))}"</span>
    <small>{limits(course).join(", ")}</small>
  </div>
}

fn limits(course: Course) -> List<Text> {
  var found = List<Text>()
  if course.rhythm == :alternate_weeks { found.push("every other week") }
  if course.first is some(first) { found.push("from {locale.date(first)}") }
  if course.last is some(last) { found.push("until {locale.date(last)}") }
  found
}
