{
  "type": "FeatureCollection",
  "features": [
    {
      "type": "Feature",
      "properties": {"name": "Morning Pillar"},
      "geometry": {
        "type": "LineString",
        "coordinates": [[-115.57325, 51.1887], [-115.56913, 51.18784], [-115.56433, 51.1887]]
      }
    },
    {
      "type": "Feature",
      "properties": {"name": "Shaded Curtain"},
      "geometry": {
        "type": "LineString",
        "coordinates": [[-115.57943, 51.1801], [-115.58355, 51.18117], [-115.58836, 51.18053]]
      }
    }
  ]
}
