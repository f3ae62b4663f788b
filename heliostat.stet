// Aims the mirrors of a solar tower plant. The firmware owns the clock and the motors.

import ./sun

must not panic
