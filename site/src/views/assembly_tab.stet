import ./hull_picture { HullPicture }
import ./part_card { PartCard }

pub view AssemblyTab() {
  <HullPicture/>
  <div class="pair"><PartCard/></div>
}
