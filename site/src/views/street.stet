// The club's cars, parked along the Malecón as they'll be once the suitcase has come.
import ../club
import ../rules/outlook
import ../rules/wishlist { Car, CarId }
import ./car_picture { CarPicture }

pub view Street() {
  <div class="street">
    <ul aria-label="The club's cars" tabindex="0">
      for id, car in club.list.cars key id { <Parked id={id} car={car}/> }
    </ul>
  </div>
}

view Parked(id: CarId, car: Car) {
  live repairs = club.list.repairs_of(id)
  live done = @repairs.count(repair => club.current.complete.has(repair))
  live is_on_blocks = outlook.stays_off_road(club.current, id)

  <li>
    <CarPicture paint={car.paint} body={car.body} is_on_blocks={@is_on_blocks}/>
    <p>
      <b>{car.owner}</b>
      <span>" {@done}/{@repairs.size}"</span>
      if @is_on_blocks { <span class="sr-only">" still off the road"</span> }
    </p>
  </li>
}
