// Which engine classes and functions a script's names stand for.
import server/scenarios { CommandResult }
import ../main { refused, run_on }
import ./tables { scalar_rows }

test "names match through prefixes, and a property through its accessors" with scenarios {
  script = `
    declare class Pawn {
      isCrouched: boolean;
      readonly length: number;
      static speed: number;
      jump(): void;
    }
    `
  listing = `
    class APawn {
      bool IsCrouched() const;
      void SetCrouched(bool on);
      double Length() const;
      static double get_speed();
      static void set_speed(double speed);
      void K2_Jump();
    };
    `
  stdout = `
    Bound (6)
      engine.h:2  APawn::IsCrouched()       get Pawn.isCrouched
      engine.h:7  APawn::K2_Jump()          Pawn.jump
      engine.h:4  APawn::Length()           get Pawn.length
      engine.h:3  APawn::SetCrouched(bool)  set Pawn.isCrouched
      engine.h:5  APawn::get_speed()        get Pawn.speed
      engine.h:6  APawn::set_speed(double)  set Pawn.speed

    Hidden (0)

    Unreachable (0)

    0 missing, 0 ambiguous, 0 wrong overload, 0 lossy, 0 unreachable

    `
  expect run_on(script, listing, scalar_rows, "--prefix A --prefix K2_")
    == CommandResult { exit_code: 0, stdout }
}

test "a script class that could be either of two engine classes is refused" with scenarios {
  script = `declare class Pawn {}`
  listing = `
    class UPawn {};
    class APawn {};
    `
  expect run_on(script, listing, scalar_rows, "--prefix A --prefix U")
    == refused("the script class Pawn could be APawn or UPawn")
}
