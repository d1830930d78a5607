// What has changed since a crew was told, with a line for each change under its job's name.
import ../rules/news { JobNews }

pub view NewsList(news: List<JobNews>) {
  <dl>
    for job in news {
      <div>
        <dt>{job.name}</dt>
        for line in job.lines key line.span.from {
          <dd>{line.opening}<span class="span">{line.span.label()}</span>{line.ending}</dd>
        }
      </div>
    }
  </dl>
}
