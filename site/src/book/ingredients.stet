// What each ingredient line in the book asks him to buy. It's written out by hand, so that nothing
// is guessed from the words.
import ./things { Thing }

// Each thing comes with its amount, which is empty if the line gives none.
pub fn things_in(line: Str) -> List<(Thing, Text)> {
  match line {
    "1 apple" => [(:apples, "1")]
    "A handful of baby carrots" => [(:baby_carrots, "a handful")]
    "4 slices of bacon" => [(:bacon, "4 slices")]
    "A small can of baked beans" => [(:baked_beans, "a small can")]
    "1 teaspoon of baking powder" => [(:baking_powder, "1 teaspoon")]
    "2 pounds of beef chuck" => [(:beef_chuck, "2 pounds")]
    "2 cups of beef stock" => [(:beef_stock, "2 cups")]
    "1 cup of beef stock" => [(:beef_stock, "1 cup")]
    "2 slices of bread" => [(:bread, "2 slices")]
    "A thick slice of bread" => [(:bread, "a thick slice")]
    "Butter" => [(:butter, "")]
    "1 tablespoon of butter" => [(:butter, "1 tablespoon")]
    "Soft butter" => [(:butter, "")]
    "4 tablespoons of cold butter" => [(:butter, "4 tablespoons")]
    "Half a cup of cold butter" => [(:butter, "half a cup")]
    "6 tablespoons of cold butter" => [(:butter, "6 tablespoons")]
    "A piece of cheddar" => [(:cheddar, "a piece")]
    "2 slices of cheddar" => [(:cheddar, "2 slices")]
    "1 cup of grated cheddar" => [(:cheddar, "1 cup")]
    "2 cups of grated cheddar" => [(:cheddar, "2 cups")]
    "A handful of grated cheese" => [(:cheese, "a handful")]
    "8 cherry tomatoes" => [(:cherry_tomatoes, "8")]
    "2 or 3 chicken drumsticks" => [(:chicken_drumsticks, "2 or 3")]
    "2 chicken thighs" => [(:chicken_thighs, "2")]
    "2 boneless chicken thighs" => [(:chicken_thighs, "2 boneless")]
    "1 cup of cider" => [(:cider, "1 cup")]
    "Half a can of corned beef" => [(:corned_beef, "half a can")]
    "A splash of cream" => [(:cream, "a splash")]
    "Half a cup of cream" => [(:cream, "half a cup")]
    "1 cup of cream" => [(:cream, "1 cup")]
    "1 can of crushed tomatoes" => [(:crushed_tomatoes, "1 can")]
    "Half a cucumber" => [(:cucumber, "half")]
    "2 eggs" => [(:eggs, "2")]
    "1 or 2 eggs" => [(:eggs, "1 or 2")]
    "3 eggs" => [(:eggs, "3")]
    "1 egg" => [(:eggs, "1")]
    "¾ cup of flour" => [(:flour, "¾ cup")]
    "1 cup of flour" => [(:flour, "1 cup")]
    "2 cups of flour" => [(:flour, "2 cups")]
    "1¼ cups of flour" => [(:flour, "1¼ cups")]
    "1 tablespoon of flour" => [(:flour, "1 tablespoon")]
    "1 cup of flour, and a spoonful more" => [(:flour, "1 cup, and a spoonful more")]
    "Half a pound of ground beef" => [(:ground_beef, "half a pound")]
    "Half a pound of ground lamb" => [(:ground_lamb, "half a pound")]
    "2 slices of ham" => [(:ham, "2 slices")]
    "2 slices of cooked ham" => [(:ham, "2 slices")]
    "1 leek" => [(:leeks, "1")]
    "Half a lemon" => [(:lemons, "half")]
    "Half a small lettuce" => [(:lettuce, "half a small one")]
    "1 cup of macaroni" => [(:macaroni, "1 cup")]
    "Half a cup of milk" => [(:milk, "half a cup")]
    "1 cup of milk" => [(:milk, "1 cup")]
    "5 new potatoes" => [(:new_potatoes, "5")]
    "Oil" => [(:oil, "")]
    "Half an onion" => [(:onions, "half")]
    "A handful of grated Parmesan" => [(:parmesan, "a handful")]
    "Half a cup of frozen peas" => [(:peas, "half a cup")]
    "1 pork chop" => [(:pork_chops, "1")]
    "1 large potato" => [(:potatoes, "1 large")]
    "6 small potatoes" => [(:potatoes, "6 small")]
    "1 potato" => [(:potatoes, "1")]
    "2 potatoes" => [(:potatoes, "2")]
    "Half a cup of long-grain rice" => [(:rice, "half a cup, long-grain")]
    "Salad dressing" => [(:salad_dressing, "")]
    "1 salmon fillet" => [(:salmon, "1 fillet")]
    "2 or 3 sausages" => [(:sausages, "2 or 3")]
    "A bundle of spaghetti as thick as your thumb" => [
      (:spaghetti, "a bundle as thick as your thumb"),
    ]
    "1 pound of stewing beef" => [(:stewing_beef, "1 pound")]
    "1 cup of stock" => [(:stock, "1 cup")]
    "2 cups of stock" => [(:stock, "2 cups")]
    "1 tomato" => [(:tomatoes, "1")]
    "A 3-pound chicken" => [(:whole_chicken, "a 3-pound one")]
    "A handful each of baby carrots and button mushrooms" => [
      (:baby_carrots, "a handful"),
      (:mushrooms, "a handful of button ones"),
    ]
    "Butter and milk" => [(:butter, ""), (:milk, "")]
    "Butter and grated cheese" => [(:butter, ""), (:cheese, "")]
    "Butter, syrup and berries" => [(:butter, ""), (:syrup, ""), (:berries, "")]
    "1 tablespoon each of butter and flour" => [(:butter, "1 tablespoon"), (:flour, "1 tablespoon")]
    "1 carrot and half an onion" => [(:carrots, "1"), (:onions, "half")]
    "Oil and salt" => [(:oil, ""), (:salt, "")]
    "Oil, salt and pepper" => [(:oil, ""), (:salt, ""), (:pepper, "")]
    "Oil and butter" => [(:oil, ""), (:butter, "")]
    "Oil and flour" => [(:oil, ""), (:flour, "")]
    "1 onion, 2 carrots and 2 potatoes" => [(:onions, "1"), (:carrots, "2"), (:potatoes, "2")]
    "1 onion, 3 carrots and 3 potatoes" => [(:onions, "1"), (:carrots, "3"), (:potatoes, "3")]
    "1 onion, 1 carrot and 2 large potatoes" => [
      (:onions, "1"), (:carrots, "1"), (:potatoes, "2 large"),
    ]
    "2 potatoes and 1 onion" => [(:potatoes, "2"), (:onions, "1")]
    "Salt and pepper" => [(:salt, ""), (:pepper, "")]
    "Spaghetti and Parmesan" => [(:spaghetti, ""), (:parmesan, "")]
    else => panic("that line isn't in the book")
  }
}
