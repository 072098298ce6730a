// The game that's being played.
import ./rules/game { Game }
import ./yard/scene

pub var game = Game(Random.below(1_000_000_000))

pub live yard = scene.at_rest(@game.school)
