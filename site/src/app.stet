import ./hoop { Hoop }

view Page() {
  <main>
    <h1>"Both Sides of the Stitching"</h1>
    <Hoop/>
  </main>
}
