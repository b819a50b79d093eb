// The parts of the harbor that are only there to be looked at. The sky, the sea and the quay run
// far past the drawing's edges, so that they fill a frame of any shape.
import ./harbor { Harbor, Point, quay_y }

const sea_y = -22.0

pub view Backdrop(harbor: Harbor) {
  <circle class="sun" cx="-128" cy="-196" r="46"/>
  <g class="clouds">
    <Cloud x={-330.0} y={-230.0}/>
    <Cloud x={60.0} y={harbor.carry_y + 60.0}/>
    <Cloud x={harbor.quay_x + 270.0} y={-270.0}/>
  </g>
  <path
    class="hills"
    d="M-1500 {sea_y}V-60Q-900-150-560-80T-160-70T260-84T760-76T1300-100T2200-60V{sea_y}z"
  />
  for x in [-520, -400, -250] {
    <path
      class="far-crane"
      transform="translate({x} {sea_y})"
      d="M0 0V-78M30 0V-78M-46-70H52M0-36H30M0-78L12-104L30-78M12-104L-36-70"
    />
  }
  <rect class="sea" x="-1500" y={sea_y} width="3700" height="400"/>
  <g class="waves">
    for row in 0..3 {
      <path d="M{-1500 + row * 37} {sea_y + 20.0 + F64(row) * 25.0}h3700"/>
    }
  </g>
}

view Cloud(x: F64, y: F64) {
  <path
    transform="translate({x} {y})"
    d="M0 0a18 18 0 0 1 14-28a28 28 0 0 1 52-10a22 22 0 0 1 34 14a13 13 0 0 1 6 24z"
  />
}

// The ship is cut across, so that its hold shows.
pub view Hull(harbor: Harbor, name: Str) {
  right = harbor.hold_width

  <path class="hull" d="M-44-112H{right + 44.0}V-10q0 66-70 66H26q-70 0-70-66z"/>
  <path class="keel" d="M-44 {sea_y}H{right + 44.0}V-10q0 66-70 66H26q-70 0-70-66z"/>
  <rect class="hold" x="-9" y="-112" width={right + 18.0} height="116"/>
  <path class="rail" d="M-43-112v-20H-12v20M-27-112v-20M{right + 12.0}-112v-20h31v20m-16 0v-20"/>
  <path class="draft-marks" d="M-36-92h12M-36-76h8M-36-60h12M-36-44h8"/>
  <text class="ship-name" x={right / 2.0} y="38">{name}</text>
}

pub view Quay(harbor: Harbor) {
  <g transform="translate({harbor.quay_x} {quay_y})">
    <rect class="fender" x="-18" y="12" width="22" height="38" rx="8"/>
    <rect class="quay" width="1500" height="400"/>
    <path
      class="quay-joints"
      d="M0 48h1500M0 92h1500M90 10v38M210 10v38M330 10v38M450 10v38M30 48v44M150 48v44M270 48v44M390 48v44"
    />
    <rect class="quay-top" width="1500" height="10"/>
    <path class="quay-stripes" d="M0 5h1500"/>
  </g>
}

pub view Gantry(harbor: Harbor) {
  (near, far) = (harbor.quay_x + 22.0, harbor.quay_x + 234.0)
  (boom, tip) = (harbor.boom_y, -40.0)
  waist = quay_y - 150.0
  bays = ((far + 30.0 - tip) / 44.0).to_int_clamped(0, 100)

  <path
    class="stays"
    d="M{tip + 30.0} {boom - 22.0}L{near} {boom - 84.0}L{far + 20.0} {boom - 22.0}M{near / 2.0} {boom - 22.0}L{near} {boom - 84.0}"
  />
  <path class="braces" d="M{near} {waist}H{far}L{near} {boom}M{near} {boom}v-84"/>
  <path class="legs" d="M{near} {quay_y - 8.0}V{boom}M{far} {quay_y - 8.0}V{boom}"/>
  <path class="bogies" d="M{near - 12.0} {quay_y - 6.0}h24M{far - 12.0} {quay_y - 6.0}h24"/>
  <path class="lattice" d="M{tip} {boom}{"l22-22l22 22".repeat(bays)}"/>
  <path class="braces" d="M{tip} {boom}H{far + 30.0}v-22H{tip + 22.0}z"/>
  <rect class="machine-house" x={far - 84.0} y={boom - 54.0} width="96" height="34" rx="3"/>
  <circle class="beacon" cx={near} cy={boom - 90.0} r="5"/>
}

// The trolley runs along the boom with the driver's cab, and the spreader hangs from it.
pub view Hoist(harbor: Harbor, spreader: Point) {
  drop = spreader.y - harbor.boom_y

  <g id="hoist" transform="translate({spreader.x} {harbor.boom_y})">
    <linearGradient id="beam" x2="0" y2="1">
      <stop class="lamp" stop-opacity="0.22"/>
      <stop class="lamp" offset="1" stop-opacity="0"/>
    </linearGradient>
    <path fill="url(#beam)" d="M40 16h20l90 {-harbor.boom_y - 16.0}h-200z"/>
    <path class="cables" d="M30 12V{drop - 14.0}M70 12V{drop - 14.0}"/>
    <rect class="trolley" x="14" y="2" width="112" height="13" rx="3"/>
    <path class="cab" d="M104 15h40v34h-30l-10-12z"/>
    <path class="glass" d="M109 20h20v21h-12l-8-8z"/>
    <circle class="driver" cx="121" cy="32" r="5"/>
    <path class="spreader" transform="translate(0 {drop})" d="M0 4V-8h24v-8h52v8h24V4h-6V0H6v4z"/>
  </g>
}

// Its origin is the top left corner of the box that it carries.
pub view Truck() {
  <rect class="chassis" x="-4" y="64" width="164" height="12" rx="2"/>
  <path class="truck-cab" d="M108 68V24q0-6 6-6h26q6 0 9 6l11 24v20z"/>
  <path class="glass" d="M124 26h17l10 22h-27z"/>
  for x in [14, 42, 134] { <circle class="wheel" cx={x} cy="86" r="8.5"/> }
}
