// What a visitor sees.
import ../../share/truck { Load, Truck }
import ./sign_in { SignInForm }
import ./truck_picture { TruckPicture }

pub view Welcome() {
  <main class="welcome">
    <div class="stack">
      <h1>"Room on the Grocery Truck"</h1>
      <p>
        "The roadhouse's book for its supply truck. Say how many chilled and dry crates your station needs, and we'll work out where the wall goes."
      </p>
      <div class="outback light">
        <TruckPicture
          truck={Truck { rows: 9, crates_per_row: 6 }}
          load={Load { chilled: 16, dry: 21 }}
        />
      </div>
    </div>
    <SignInForm/>
  </main>
}
