import ./views/week { WeekTabs }

view Page() {
  <main>
    <h1>"After School Ratio Sheet"</h1>
    <WeekTabs/>
  </main>
}
