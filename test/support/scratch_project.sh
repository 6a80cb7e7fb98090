# A script that starts in the package's folder sources this. It's then in an empty program that has
# added the package, and which is removed when the script ends.

package=$PWD
project=$(mktemp -d)
trap 'rm -rf "$project"' EXIT
cd "$project"

stet new . tool empty
stet add "$package" logs/tile_planner
