# Makes an empty program that imports the package, and moves into its folder, which is removed at
# the end. A script reads this with `.`, from the project's top, and then writes src/main.stet.
package=$(pwd)
folder=$(mktemp -d)
trap 'rm -rf "$folder"' EXIT
cd "$folder"
stet new . tool empty
stet add "$package" local/farpoints
