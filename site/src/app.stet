import widgets/tabs
import ./views/timeline { Timeline }
import ./views/week { WeekTabs }

view Page() {
  <main>
    <h1>"After School Ratio Sheet"</h1>
    <WeekTabs/>
    <tabs.Panel id="days" class="day">
      <div class="panel"><Timeline/></div>
    </tabs.Panel>
  </main>
}
