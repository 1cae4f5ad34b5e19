.page { max-width: 1500px; margin: 0 auto; padding: 0 20px 32px }
header { display: flex; align-items: center; gap: 16px; min-height: 56px }
h1 { margin: 0; font-size: 22px; white-space: nowrap }
.easel { display: grid; gap: 10px; max-width: 600px }
