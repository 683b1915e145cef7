// A hiking club's register of who has walked which parts of a long ridge.
import ./layout { Layout, Missing }
import ./screens/member_page
import ./screens/members
import ./screens/outing_page
import ./screens/outings
import ./screens/overview
import ./screens/programme
import ./screens/ridge_page
import ./screens/trips

view NotFound() at else in Layout { <Missing/> }
