import ./easel { Easel }

view Page() {
  <main>
    <h1>"From the Bead Jar"</h1>
    <Easel/>
  </main>
}
