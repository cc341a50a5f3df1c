import ./page/map { TownMap }

view Page() {
  <main><TownMap/></main>
}
