import ./rules/frame { Frame }
import ./store
import ./views/plan { NameCard, Plan }

view Page() {
  room = store.chart.room

  <main class="flow">
    <h1>{store.class.name}</h1>
    <Plan room={room} frame={Frame(room)}>
      for pupil in store.chart.pupils {
        <NameCard room={room} frame={Frame(room)} desk={pupil.desk} name={pupil.name}/>
      }
    </Plan>
  </main>
}
